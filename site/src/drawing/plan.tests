import test_tabs { TestColor, wait }
import ../player { Player, slip_into }
import ../rules/geometry { Point }
import ../rules/sheets { Sheet }

with test_tabs

// This looks at the middle of the wall's thickness, where plain masonry is hatched in blue.
fn sees_marble(player: Player, x: Int, y: Int) -> Bool {
  player.color_at("#plan", Point(x, y + 15 * y.sign())) is TestColor { r: 225..=255, a: 255, .. }
}

test "a wall is drawn as marble just where it echoes" {
  set_time_limit(120s)
  sheet = Sheet.all[each(0..6)]
  (player, nave) = (slip_into(sheet), sheet.nave())
  wait(100ms)
  for y in [-nave.half_width(), nave.half_width()] {
    for x in 25..nave.chancel_x() by 50 {
      echoes = nave.walls.any(wall => wall.from.y == y and wall.from.x < x < wall.to.x)
      expect sees_marble(player, x, y) == echoes
    }
  }
}
