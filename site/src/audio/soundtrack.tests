import test_tabs { wait }
import ../player { Player, slip_into }

data Silence {}

Silence is Speaker {
  fn wake(self) {}

  fn play(self, _tones: [Tone]) {}
}

test "a rehearsal is silent, and then the shoe, the tut and the cough each sound once"
    with test_tabs, Speaker = Silence {} {
  player = Player(:chapel)
  wait(3s)
  player.tab.click("Slip in")
  player.stride(700ms)
  wait(3s)
  expect Speaker.play.calls.map(call => call.args.tones)
    == [voices.shoe(150, 1), voices.tutting(), voices.of(:cough)]
}

test "nothing sounds while a walk is gone over" with test_tabs, Speaker = Silence {} {
  set_time_limit(120s)
  player = slip_into(:chapel)
  player.stride(700ms)
  wait(2s)
  player.tab.press("g")
  for key in ["home", "end", "space"] {
    player.tab.press(key)
    wait(2s)
  }

  expect Speaker.play.calls.size == 3
}

test "the sound stays off once it's been turned off" with test_tabs, Speaker = Silence {} {
  slip_into(:chapel).tab.press("m")
  slip_into(:chapel).stride(3s)
  expect Speaker.play.calls.is_empty()
}
