import test_tabs { css, wait }
import ./player { Player, slip_into }
import ./rules/geometry { Point }

with test_tabs

test "a lead line turns green ahead of the cough, and the halo once it's there" {
  player = slip_into(:chapel)
  player.point_at(Point(295, 0))

  // The cough is on the ear at (475, -135) from 3.828 s until 5.028 s, and the squeak takes 0.9 s.
  var seen = List<(Bool, Bool)>()
  for pause in [2800ms, 250ms, 900ms, 300ms, 900ms] {
    wait(pause)
    seen.push((player.sees_green_at(415, -90), player.sees_green_at(475, -99)))
  }

  expect seen == [(false, false), (true, false), (true, true), (false, true), (false, false)]
}

test "lead lines are on for the first sheet only, until the player chooses" {
  player = slip_into(:chapel)
  player.point_at(Point(295, 0))
  wait(3050ms)
  player.tab.press("l")
  wait(100ms)
  expect not player.sees_green_at(415, -90)
  player.tab.click("Lead lines")
  player.tab.click("Sheet 2")
  expect player.tab.attribute("Lead lines", "aria-pressed") == "true"
  expect Player(:parish).tab.attribute("Lead lines", "aria-pressed") == "false"
}

test "starting again with a foot in the air doesn't take that step" {
  player = slip_into(:chapel)
  player.stride(700ms)
  player.tab.pointer_down()
  wait(1200ms)
  player.tab.press("r")
  wait(700ms)
  player.tab.pointer_up()
  expect player.reading("#clock, #to-go") == "60 s | 11.4 m"
  expect player.tab.count(css(".notes li")) == 0
}

test "pausing stops the clock and puts a lifted foot back, and a press on the plan resumes" {
  player = slip_into(:chapel)
  player.tab.key_down("space")
  wait(1500ms)
  player.tab.press("p")
  player.tab.key_up("space")
  wait(3s)
  expect player.reading("#clock, #to-go") == "59 s | 11.4 m"
  player.stride(1s)
  expect player.reading("#clock, #to-go") == "58 s | 11.4 m"
}

test "reading the key or leaving the tab costs no time" {
  player = slip_into(:chapel)
  player.tab.hide()
  wait(30s)
  player.tab.show()
  wait(200ms)
  player.tab.click("Key")
  wait(2s)
  player.tab.click("Close")
  expect player.reading("#clock") == "60 s" and player.tab.is_focused(css("#stage"))
}

test "the draftsman waits while the key is read" {
  player = Player(:chapel)
  player.tab.click("Show me")
  player.tab.click("Key")
  wait(2s)
  expect player.reading("#to-go") == "11.4 m"
}

test "no walk goes on behind the key, and each carries on from where it was" {
  set_time_limit(120s)
  player = Player(:chapel, screen: :phone)
  player.tab.click(each("Slip in", "Show me"))
  wait(1500ms)
  if each(true, false) { player.tab.click("Key") } else { player.tab.press("?") }
  wait(2s)
  player.tab.press("escape")
  expect player.reading("#clock") == "59 s"
  player.tab.press("space")
  wait(1s)
  expect player.reading("#clock") == "58 s"
}

test "the draftsman walks to the seat, and gets no stamp for it" {
  set_time_limit(120s)
  player = Player(:chapel)
  player.tab.set_frame_rate(10)
  player.tab.click("Watch a silent route")
  wait(3s)
  for _ in 0..2 { player.tab.press("p") }
  wait(12s)
  expect player.reading("#to-go") == "0.0 m"
  wait(4s)
  expect player.reading("#to-go, .stamp, .seal, .banner") == "11.4 m"
}
