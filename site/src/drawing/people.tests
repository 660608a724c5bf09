import test_tabs { TestColor, wait }
import ../player { Player, Screen, slip_into }
import ../rules/geometry { Point }
import ../rules/sheets { Sheet }

test "everyone who's listening is drawn, and only an aunt has a lilac hat" with test_tabs {
  set_time_limit(120s)
  sheet = Sheet.all[each(0..6)]
  player = slip_into(sheet)
  wait(100ms)
  for listener in sheet.nave().seating.listeners {
    crown = player.color_at("#figures", listener.ear.plus(Point(11, 0)))
    expect crown.a == 255
    expect (crown is TestColor { r: 233, g: 190, b: 255, .. }) == (listener.role is :aunt(_))
  }
}

// No blend of the other inks has more red than green, and this much more blue than red.
fn has_lilac_on_head(player: Player, ear: Point) -> Bool {
  head = [-10, 0, 10].flat_map(x => [-10, 0, 10].map(y => ear.plus(Point(x, y))))
  head.map(point => player.color_at("#figures", point)).any(ink => ink.g < ink.r < ink.b - 15)
}

test "Aunt Winifred's name isn't written over the guest at the end of her pew" with test_tabs {
  player = slip_into(:cathedral, screen: :small_phone)
  wait(100ms)
  expect not has_lilac_on_head(player, Point(1805, 315))
}

test "on any screen, there's lilac on each aunt's head and on nobody else's" with test_tabs {
  set_time_limit(5m)
  screen = Screen.all[each(0..Screen.all.size)]
  sheet = each(Sheet.abbey, :minster, :basilica, :cathedral)
  player = slip_into(sheet, screen: screen)

  // Aiming at your own foot takes away the lilac circle that shows what an aunt would hear.
  player.point_at(Point(150, 0))
  wait(100ms)
  for listener in sheet.nave().seating.listeners {
    expect has_lilac_on_head(player, listener.ear) == (listener.role is :aunt(_))
  }
}
