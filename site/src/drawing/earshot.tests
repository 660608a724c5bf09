import test_tabs { wait }
import ../player { Player }
import ../rules/geometry { Point }

test "an echo has a halo of its own, and a lead line that goes by way of the marble"
    with test_tabs {
  set_time_limit(120s)
  player = Player(:minster)
  player.tab.set_frame_rate(10)
  player.tab.click("Lead lines")
  player.tab.click("Show me")

  // Aunt Prudence is at (570, -195), and no echo of the first step would get to her.
  outer_halo = Point(524, -195)
  wait(1s)
  expect player.color_at("#figures", outer_halo).a == 0

  // The step to (500, 55) at 12.072 s is covered. Its echo leaves the wall at (552, -320).
  wait(11s)
  expect player.color_at("#figures", outer_halo).a > 128
  expect player.sees_green_at(546, -273) and player.sees_green_at(559, -273)
}
