import ./sheets { Sheet }

fn holding_a_full_stride(now: Int) -> List<(Int, Int)> {
  var walk = Walk(Sheet.chapel.nave())
  walk.lift()
  walk.advance_to(now)
  of_aim(walk, Point(900, 0)).chances.map(span => (span.from, span.until))
}

test "the chart has the whole stride's chances for the next 6 s, while the leg stretches too" {
  expect holding_a_full_stride(each(100, 1000)) == [(2944, 3792)]
  expect holding_a_full_stride(1500) == [(2944, 3792), (7344, 7500)]
  expect holding_a_full_stride(3300) == [(3300, 3792), (7344, 8192)]
}

test "an aim with no room for a step has no chances" {
  walk = Walk(Sheet.chapel.nave())
  expect of_aim(walk, walk.foot()).chances.is_empty()
}

type Offset = Int where -300 <= it <= 300
type Wait = Int where 0 <= it <= 15_000
type Hold = Int where 0 <= it <= 700

test "wherever you aim, letting go lands the whole stride in silence just if a chance is at the mark" (
  sheet: Sheet,
  x: Offset,
  y: Offset,
  lift_at: Wait,
  hold: Hold,
) {
  var walk = Walk(sheet.nave())
  target = walk.foot().plus(Point(x, y))
  walk.advance_to(lift_at)
  walk.lift()
  walk.advance_to(lift_at + hold)
  is_green = of_aim(walk, target).chances.any(span => span.from == walk.now)

  lands = List.filled_by(
    151 - walk.stretch(),
    more => aim.footprint(walk.nave, walk.foot(), target, walk.stretch() + more),
  )
  if lands[0] is some(place) and lands.all(other => other == place) {
    walk.step_to(place)
    expect is_green == (walk.steps[0].mistake() is none)
  } else {
    expect not is_green
  }
}
