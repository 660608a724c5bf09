import test_tabs { css, wait }
import ./player { Player, slip_into }
import ./rules/sheets { Sheet }

test "the hush is marked on the scale and announced, and a squeak noticed in it is an objection"
    with test_tabs {
  set_time_limit(240s)
  player = slip_into(:cathedral)
  player.tab.set_frame_rate(10)

  // The hush runs from 44 s to 60 s, in a service of 120.
  scale = player.tab.bounding_box(css(".scale"))
  hush = player.tab.bounding_box(css(".hush"))
  expect ((hush.x - scale.x) / scale.width * 120.0).round() == 44.0
  expect (hush.width / scale.width * 120.0).round() == 16.0

  wait(40s)
  expect (player.tab.bounding_box(css(".elapsed")).width / scale.width * 120.0).round() == 40.0
  expect player.reading(".banner").ends_with("speak now…”")
  wait(4500ms)
  expect player.reading(".banner") == "The long hush, for 16 s more. If noticed, you object."
  wait(1500ms)
  expect player.reading(".banner") == "The long hush, for 14 s more. If noticed, you object."
  player.stride(700ms)
  wait(3s)
  expect player.reading(".stamp") == "Objection lodged"
}

test "the banner gives the hush's rule, and the time left, at every moment of it and at no other" {
  nave = Sheet.cathedral.nave()
  for now in 0..nave.vows_at {
    words = vicars_words(nave, now) else ""
    if 44_000 <= now < 60_000 {
      expect words == "The long hush, for {60 - now / 1000} s more. If noticed, you object."
    } else {
      expect not words.contains("hush")
    }
  }
}

// Where the mark for now is on sheet 1's scale, in tenths of a second.
fn tenths_elapsed(player: Player) -> F64 {
  style = player.tab.attribute(css(".elapsed"), "style") else ""
  percent = style.cut(':').1?.cut('%').0.trim().to_float() else panic("the mark has no width")
  (percent * 6.0).round()
}

test "a rehearsal runs from 9.5 s until the vows and starts over, with no clock and no stamp"
    with test_tabs {
  set_time_limit(240s)
  player = Player(:chapel)
  player.tab.set_frame_rate(10)
  for (pause, tenths) in [(0s, 95.0), (25s, 345.0), (25_400ms, 599.0), (100ms, 95.0), (2s, 115.0)] {
    wait(pause)
    expect tenths_elapsed(player) == tenths and player.reading(".stamp, #clock") == "60 s"
  }
}
