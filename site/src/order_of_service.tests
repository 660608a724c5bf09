import test_tabs { css, wait }
import ./player { slip_into }
import ./rules/sheets { Sheet }

test "the hush is marked on the scale and announced, and a squeak noticed in it is an objection"
    with test_tabs {
  set_time_limit(240s)
  player = slip_into(:cathedral)
  player.tab.set_frame_rate(10)

  // The hush runs from 44 s to 60 s, in a service of 120.
  scale = player.tab.bounding_box(css(".scale"))
  hush = player.tab.bounding_box(css(".hush"))
  expect ((hush.x - scale.x) / scale.width * 120.0).round() == 44.0
  expect (hush.width / scale.width * 120.0).round() == 16.0

  wait(40s)
  expect (player.tab.bounding_box(css(".elapsed")).width / scale.width * 120.0).round() == 40.0
  expect player.reading(".banner").ends_with("speak now…”")
  wait(4500ms)
  expect player.reading(".banner") == "The long hush, for 16 s more. If noticed, you object."
  wait(1500ms)
  expect player.reading(".banner") == "The long hush, for 14 s more. If noticed, you object."
  player.stride(700ms)
  wait(3s)
  expect player.reading(".stamp") == "Objection lodged"
}

test "the banner gives the hush's rule, and the time left, at every moment of it and at no other" {
  nave = Sheet.cathedral.nave()
  for now in 0..nave.vows_at {
    words = vicars_words(nave, now) else ""
    if 44_000 <= now < 60_000 {
      expect words == "The long hush, for {60 - now / 1000} s more. If noticed, you object."
    } else {
      expect not words.contains("hush")
    }
  }
}
