"""Serves the built site on the loopback address, and drives a headless Chromium at it."""
import functools
import http.server
import json
import os
import shutil
import subprocess
import tempfile
import threading


class QuietHandler(http.server.SimpleHTTPRequestHandler):
    def log_message(self, *_):
        pass


class Chromium:
    """Opens the site with a fresh profile, and runs `script` ahead of its code."""

    def __init__(self, width, height, script, flags):
        self.size, self.script, self.flags = (width, height), script, flags

    def __enter__(self):
        handler = functools.partial(QuietHandler, directory=os.environ["SITE"])
        self.server = http.server.ThreadingHTTPServer(("127.0.0.1", 0), handler)
        threading.Thread(target=self.server.serve_forever, daemon=True).start()

        self.profile = tempfile.mkdtemp()
        command = [os.environ.get("CHROME_PATH") or "chromium", "--headless"]
        command += ["--remote-debugging-pipe", f"--user-data-dir={self.profile}"]
        command += ["--disable-background-networking", *self.flags]
        if os.getuid() == 0:
            command.append("--no-sandbox")

        # Chromium takes commands on descriptor 3, answers on 4, and quits when they're closed.
        self.browser = subprocess.Popen(
            ["sh", "-c", 'exec "$@" 3<&0 4>&1 </dev/null >/dev/null 2>&1', "sh", *command],
            stdin=subprocess.PIPE, stdout=subprocess.PIPE, bufsize=0,
        )
        self.calls, self.unread, self.session = 0, b"", {}
        target = self.call("Target.createTarget", url="about:blank")
        self.session = self.call("Target.attachToTarget", flatten=True, **target)

        self.call("Page.enable")
        self.call("Page.addScriptToEvaluateOnNewDocument", source=f"{{{self.script}}}")
        self.call(
            "Emulation.setDeviceMetricsOverride",
            width=self.size[0], height=self.size[1], deviceScaleFactor=1, mobile=False,
        )
        self.call("Page.navigate", url=f"http://127.0.0.1:{self.server.server_port}/")
        return self

    def __exit__(self, *_):
        self.browser.communicate()
        self.server.shutdown()
        shutil.rmtree(self.profile, ignore_errors=True)

    def call(self, method, **params):
        self.calls += 1
        message = {"id": self.calls, "method": method, "params": params, **self.session}
        self.browser.stdin.write(json.dumps(message).encode() + b"\0")
        while True:
            while b"\0" not in self.unread:
                more = self.browser.stdout.read(1 << 20)
                assert more, "Chromium quit, or couldn't be started"
                self.unread += more
            text, self.unread = self.unread.split(b"\0", 1)
            reply = json.loads(text)
            if reply.get("id") == self.calls:
                assert "error" not in reply, reply
                return reply["result"]

    def run(self, code):
        reply = self.call("Runtime.evaluate", expression=code, returnByValue=True, awaitPromise=True)
        assert "exceptionDetails" not in reply, (code, reply["exceptionDetails"])
        return reply["result"].get("value")
