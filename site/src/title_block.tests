import test_tabs { TestColor, css, wait }
import ./player { slip_into }
import ./rules/geometry { Point }

with test_tabs

test "a mistake earns a note and turns the row, once the ring has got to the first ear" {
  player = slip_into(:chapel)

  // The step lands at x = 300 after 0.7 s. Row 2's ears are 221 and 262 cm away, so the first
  // hears it at 1.584 s. The cough won't be there until 3.8 s.
  player.stride(700ms)
  wait(800ms)
  expect player.tab.count(css(".notes li")) == 0
  expect player.color_at("#figures", Point(494, -195)).b > 200
  wait(150ms)
  expect player.reading(".notes li") == "Row 2: no cover at all. Shoes not to specification."

  // The far guest's nose has swung round from the altar to the shoe.
  wait(1300ms)
  expect player.color_at("#figures", Point(498, -195)).a == 0
  expect player.color_at("#figures", Point(462, -181))
    is TestColor { r: 230..=255, b: 100..=140, .. }
  expect player.tab.count(css(".notes li")) == 1
}

test "the whole row turns, even someone whom the squeak didn't reach" {
  player = slip_into(:chapel)

  // A stride of 90 cm carries 290 cm, and row 2's ears are 271 and 305 cm away.
  player.point_at(Point(240, 0))
  player.tab.pointer_down()
  wait(500ms)
  player.tab.pointer_up()
  wait(2300ms)
  expect player.color_at("#figures", Point(460, -183))
    is TestColor { r: 230..=255, b: 100..=140, .. }
}
