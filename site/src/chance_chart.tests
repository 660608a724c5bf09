import test_tabs { css, wait }
import ./player { Player, Screen, slip_into }
import ./rules/geometry { Point }

with test_tabs

fn holding_a_full_stride() -> Player {
  player = slip_into(:chapel)
  player.point_at(Point(1700, 0))
  player.tab.pointer_down()
  player
}

test "the cough's chance is charted while the leg stretches, and slides toward the mark for now" {
  set_time_limit(120s)
  player = holding_a_full_stride()
  wait(200ms)
  expect player.chances() == "Chances: from 2.944 s until 3.792 s"
  wait(800ms)
  expect player.chances() == "Chances: from 2.944 s until 3.792 s"
  expect player.on_the_chart(".chance") == [(19, 28)]
  wait(2300ms)
  expect player.on_the_chart(".chance")[..2] == [(0, 5), (40, 49)]
  expect player.on_the_chart(".mark")[0].0 == 0 and player.reading(".chart span") == "Now | +6 s"
}

test "letting go in the chance is silent, and just before or after it earns a note" {
  set_time_limit(120s)
  (at, notes) = each((2900ms, 1), (3300ms, 0), (3800ms, 1))
  player = holding_a_full_stride()
  wait(at)
  player.tab.pointer_up()
  wait(1500ms)
  expect player.tab.count(css(".notes li")) == notes and player.reading("#to-go") == "9.9 m"
}

test "with the foot down, the chart supposes that it's lifted now" {
  set_time_limit(120s)
  player = slip_into(:chapel)
  player.point_at(Point(1700, 0))
  wait(3s)
  expect player.chances() == "Chances: from 3.600 s until 3.792 s, from 7.344 s until 8.192 s"
  player.point_at(Point(150, 0))
  expect player.chances() == "No chances"
}

test "there's only a chart in your own walk with Lead lines on, and it doesn't move the plan" {
  set_time_limit(120s)
  player = slip_into(:parish, screen: each(Screen.all))
  stage = player.tab.bounding_box(css("#stage"))
  expect player.chances() is none
  player.tab.click("Lead lines")
  expect player.chances() is not none and player.tab.bounding_box(css("#stage")) == stage
  player.tab.click("Show me")
  expect player.chances() is none
  player.tab.click("Sheet 1")
  expect player.chances() is none
}
