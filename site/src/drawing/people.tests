import test_tabs { TestColor, wait }
import ../player { slip_into }
import ../rules/geometry { Point }
import ../rules/sheets { Sheet }

test "everyone who's listening is drawn, and only an aunt has a lilac hat" with test_tabs {
  set_time_limit(120s)
  sheet = Sheet.all[each(0..6)]
  player = slip_into(sheet)
  wait(100ms)
  for listener in sheet.nave().seating.listeners {
    crown = player.color_at("#figures", listener.ear.plus(Point(11, 0)))
    expect crown.a == 255
    expect (crown is TestColor { r: 233, g: 190, b: 255, .. }) == (listener.role is :aunt(_))
  }
}
