"""Runs a script's checks."""
import sys
import traceback
from concurrent.futures import ThreadPoolExecutor


def run(checks, at_once=2):
    """Each check is a function and its arguments. All of them are run, and each failure is told."""
    with ThreadPoolExecutor(at_once) as pool:
        failures = [failure for failure in pool.map(failure_of, checks) if failure]
    sys.exit("\n".join(failures) or 0)


def failure_of(check):
    function, *arguments = check
    try:
        function(*arguments)
    except Exception:
        return f"{function.__name__} failed for {arguments}:\n{traceback.format_exc()}"
