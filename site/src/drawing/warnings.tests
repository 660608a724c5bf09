import test_tabs { TestColor, css, wait }
import ../player { Player, Screen, at_each, slip_into }
import ../rules/geometry { Point }
import ../rules/sheets { Sheet }
import ./pixels { Pixels }

with test_tabs

// A dial is read like a clock face. It's faint all round, and fills in solid from twelve o'clock.
type Mark = blank | faint | solid

fn marks_at(player: Player, source: Point, hours: [Int]) -> List<Mark> {
  hours.map(hour => {
    place = Spot.of(source) + Spot.polar(F64(hour - 3) * tau / 12.0, 58.0)
    mark_of(player.color_at("#figures", place.rounded()))
  })
}

fn mark_of(color: TestColor) -> Mark {
  match color {
    TestColor { r: 245..=255, g: 160..=176, a: 240..=255, .. } => :solid
    TestColor { r: 245..=255, g: 160..=176, a: 80..=239, .. } => :faint
    else => :blank
  }
}

fn expect_dial(player: Player, cues: [Cue], source: Point, now: Int) {
  next = cues.filter(cue => cue.place == source and cue.at >= now).min_by(cue => cue.at)
  match next.map(cue => Int(cue.at) - now) {
    some(0 | 2000) => {}  // The dial comes or goes in this very frame.
    some(100) => expect marks_at(player, source, [1, 3, 6, 9, 11]) == [Mark.solid; 5]
    some(1900) => expect marks_at(player, source, [3, 9]) == [:faint, :faint]
    some(1..=1999) => expect marks_at(player, source, [9]) != [:blank]
    else => expect marks_at(player, source, [9]) == [:blank]
  }
}

test "every sound in every service has its dial for two seconds, and no dial is a false alarm" {
  set_time_limit(10m)

  // The last figure is how much of the service is watched.
  (sheet, screen, until) = each(
    (Sheet.chapel, Screen.phone_on_its_side, 60_000),
    (:parish, :small_phone, 80_000),
    (:abbey, :phone, 85_000),
    (:minster, :phone, 85_000),
    (:basilica, :phone, 85_000),
    (:cathedral, :phone, 120_000),
    (:parish, :laptop, 13_000),
    (:basilica, :laptop, 13_000),
  )
  player = slip_into(sheet, screen: screen)
  player.tab.set_frame_rate(10)

  // Every source is looked at as any warning begins, and again as it ends. It's also looked at just
  // before and just after each source's first.
  cues = sheet.nave().cues
  firsts = cues.filter(cue => cues.first_where(other => other.place == cue.place) == cue)
  inside = cues.flat_map(cue => [cue.at - 1900, cue.at - 100])
  moments =
    (inside + firsts.flat_map(cue => [cue.at - 2100, cue.at + 100])).filter(it => it <= until)
  at_each(moments, now => {
    for source in Set.of(cues.map(cue => cue.place)) { expect_dial(player, cues, source, now) }
  })
}

// On the first sheet, someone in the vestry coughs at 2.2 s, and every 4.4 s from then on.
const vestry = Point(720, -460)

fn is_half_full(player: Player) -> Bool {
  marks_at(player, vestry, [1, 4, 8, 11]) == [:solid, :solid, :faint, :faint]
}

test "a dial fills in a rehearsal, and while the draftsman walks" {
  player = Player(:chapel, screen: :phone_on_its_side)
  wait(500ms)  // A rehearsal is joined at 9.5 s.
  expect is_half_full(player)
  player.tab.click("Show me")
  wait(1200ms)
  expect is_half_full(player)
}

test "a dial stays up after a mistake, with a foot in the air, and in a pause" {
  player = slip_into(:chapel)
  player.stride(700ms)
  player.tab.pointer_down()
  wait(4900ms)
  expect player.reading(".notes li").starts_with("Row 2") and is_half_full(player)
  player.tab.press("p")
  wait(3s)
  expect is_half_full(player)
}

// On sheet 4, the baby at (1805, 195) cries at 9 s, which is far beyond the right of a closer view.
test "a source that's out of view has a dial at the edge for its two seconds, and an arrow" {
  set_time_limit(120s)
  player = slip_into(:minster)
  player.tab.set_frame_rate(10)
  player.tab.press("c")
  center = Pixels(player.viewport.size.x - 21.0, player.viewport.size.y / 2.0 + 180.0)
  var seen = List<List<Mark>>()
  at_each([6900, 7100, 8000, 8900, 9100], _ => {
    parts =
      [Pixels.polar(0.5, 12.0), Pixels(-12.0, 0.0), Pixels(17.0, 0.0)].map(part => center + part)
    seen.push(parts.map(it => mark_of(player.tab.color_at(css("#figures"), it.x, it.y))))
  })

  expect seen == [
    [:blank, :blank, :blank],
    [:faint, :faint, :solid],
    [:solid, :faint, :solid],
    [:solid, :solid, :solid],
    [:blank, :blank, :blank],
  ]
}
