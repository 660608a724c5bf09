import ./fixtures { chapel, stride }
import ./geometry { Rect, Wall }
import ./nave { Hush, Obstacle }
import ./noises { Cue }
import ./seating
import ./sheets { Sheet }

// This is on the guest from 4000 until 6200.
const bell = Cue { noise: :bell, place: Point(-120, -135), at: 2000 }

test "a long stride has to be held for, and the next waits for the foot to recover" {
  var walk = Walk(chapel())
  stride(edit walk, 300, 599)
  expect walk.steps.is_empty() and not walk.is_lifted()
  stride(edit walk, 300, 1199)
  expect walk.foot() == Point(300, 0)
  walk.lift()
  walk.advance_to(1199 + 450 + 200)
  expect walk.stretch() == 50
}

test "a foot can't land in a pew or on a grate, but can pass over the grate" {
  grate = Obstacle { hazard: :grate, floor: Rect { west: 180, north: -90, east: 260, south: 90 } }
  var walk = Walk(Nave { ..chapel(), obstacles: [grate] })
  walk.lift()
  walk.advance_to(1000)
  places = [Point(150, 91), Point(260, 0), Point(261, 0), Point(301, 0), Point(160, 0)]
  expect places.map(place => walk.can_step_to(place)) == [false, false, true, false, false]
}

test "a step squeaks where it lands, and echoes off each wall" {
  walls = [-260, 260].map(y => Wall { from: Point(100, y), to: Point(500, y) })
  step = Walk(Nave { ..chapel(), walls }).imagine(Point(150, 0), Point(230, 60), 1000)
  expect step.waves.map(wave => (wave.center, wave.off))
    == [(Point(230, 60), none), (Point(230, -580), walls[0]), (Point(230, 460), walls[1])]
  expect step.waves.all(wave => wave.start == 1000 and wave.reach == 610)
}

test "three steps under the bell are a silent walk" {
  var walk = Walk(chapel([bell]))
  stride(edit walk, 300, 3400)
  stride(edit walk, 450, 4450)
  stride(edit walk, 530, 5220)
  walk.advance_to(9000)
  expect walk.outcome == :silent
}

test "a squeak that's still on its way when you sit down counts, even after the vows" {
  var walk = Walk(chapel([bell]))
  stride(edit walk, 300, 3400)
  stride(edit walk, 450, 4450)
  stride(edit walk, 530, 19_999)
  walk.advance_to(20_802)
  expect walk.outcome is none and walk.mistakes().is_empty()
  walk.advance_to(20_803)
  expect walk.outcome == :noted and walk.mistakes().size == 1
}

test "the fourth mistake gets you shown out" {
  var walk = Walk(chapel())
  for i in 1..=4 {
    stride(edit walk, 260 + 40 * i, 2000 * i)
    expect walk.outcome is none
  }

  walk.advance_to(10_000)
  expect walk.outcome == :shown_out
}

test "a squeak is an objection if it's heard in the hush, whenever it was made" {
  (at, outcome) =
    each((4375, Outcome.too_late), (4376, :objected), (7375, :objected), (7376, :too_late))
  var walk = Walk(Nave { ..chapel(), hush: Hush { from: 5000, until: 8000 } })
  stride(edit walk, 300, at)  // The guest is 156 cm away, and hears it 624 ms later.
  walk.advance_to(20_000)
  expect walk.outcome == outcome
}

test "a squeak that an aunt notices in the hush is an objection, though a guest heard it sooner" {
  // The hush begins at 44 s. Row 1 hears this at 43.84 s, and Aunt Maud at 44.996 s.
  var walk = Walk(Sheet.cathedral.nave())
  stride(edit walk, 300, 43_000)
  walk.advance_to(43_999)
  expect walk.mistakes().size == 1 and walk.outcome is none
  walk.advance_to(45_000)
  expect walk.mistakes().size == 1 and walk.outcome == :objected
}

fn first_stride_on_the_last_sheet(at: Int) -> Walk {
  var walk = Walk(Sheet.cathedral.nave())
  stride(edit walk, 300, at)
  walk.advance_to(at + 3000)
  walk
}

test "a squeak that's noticed just before 60 s is an objection, and one just after is only noted" {
  (at, noticed_at, outcome) = each((59_000, 59_840, some(Outcome.objected)), (59_200, 60_040, none))
  walk = first_stride_on_the_last_sheet(at)
  expect walk.mistakes().map(mistake => (mistake.listener.row, mistake.at)) == [(1, noticed_at)]
  expect walk.outcome == outcome
}

test "a stride on the last sheet is an objection just if it's noticed from 44 s until 60 s" {
  set_time_limit(120s)
  for at in 40_000..=62_000 by 40 {
    walk = first_stride_on_the_last_sheet(at)
    expect (walk.outcome == :objected)
      == walk.steps[0].arrivals.any(arrival => arrival.is_noticed and 44_000 <= arrival.at < 60_000)
  }
}

test "no step can be taken once the vows begin" {
  var walk = Walk(chapel())
  stride(edit walk, 300, 20_000)
  expect walk.steps.is_empty() and walk.outcome == :too_late
}

test "a tracing keeps the steps that had landed, and a squeak that was still on its way" {
  var walk = Walk(Sheet.cathedral.nave())
  stride(edit walk, 300, 42_200)
  walk.advance_to(45_000)
  expect walk.traced_to(42_199).steps.is_empty() and walk.traced_to(42_200).steps == walk.steps

  var tracing = walk.traced_to(42_500)
  expect tracing.is_tracing and not walk.is_tracing and tracing.mistakes().is_empty()
  tracing.advance_to(44_195)
  expect tracing.mistakes().map(mistake => mistake.at) == [43_040] and tracing.outcome is none
  tracing.advance_to(44_196)
  expect tracing.objection()?.listener.role == :aunt("Maud")
}

test "walking on from a landing doesn't spare the foot its recovery, or keep a leg stretched" {
  var walk = Walk(chapel())
  stride(edit walk, 300, 1000)
  walk.lift()
  walk.advance_to(5000)
  expect walk.traced_to(1000).lifting_time() == 1450 and walk.traced_to(4000).lifting_time() == 4000
}

test "a last step that nobody hears ends a tracing at the next tick, as it does any walk" {
  var walk = Walk(Nave { ..chapel(), seating: seating.read_chart("...\n===\n...") })
  stride(edit walk, 185, 1000)
  if each(true, false) { walk = walk.traced_to(1000) }
  for i in 2..=11 { stride(edit walk, 150 + 35 * i, 1000 * i) }
  expect walk.is_seated() and walk.steps[10].arrivals.is_empty() and walk.outcome is none
  walk.advance_to(11_000)
  expect walk.outcome == :silent
}

type Length = Int where 35 <= it <= 150
type Pause = Int where 0 <= it <= 3000
type Deed = step(Length, Pause) | stand(Pause) | go_back(Pause)

// The walk that takes these steps from the door, and never looks back.
fn straight_through(nave: Nave, steps: [Step], now: Ms) -> Walk {
  var walk = Walk(nave)
  for step in steps { stride(edit walk, step.to.x, step.at) }
  walk.advance_to(now)
  walk
}

test "however often it's taken up again, a walk is judged as its steps would be straight through" (
  deeds: [Deed; 14],
  is_hushed: Bool,
) {
  hush = if is_hushed { some(Hush { from: 7000, until: 9000 }) } else { none }
  nave = Nave { ..chapel([bell]), hush, walls: [Wall { from: Point(0, 200), to: Point(600, 200) }] }
  var walk = Walk(nave)
  for deed in deeds {
    match deed {
      :step(length, pause) => {
        stride(edit walk, walk.foot().x + length, walk.now + 600 + pause)

        // Any walk only gets its ending at the next tick, which the straight one is given too.
        walk.advance_to(walk.now)
      }
      :stand(pause) => walk.advance_to(walk.now + pause)
      :go_back(by) => walk = walk.traced_to(max(walk.now - by, 0))
    }

    straight = straight_through(nave, walk.steps, walk.now)
    expect (walk.steps, walk.mistakes()) == (straight.steps, straight.mistakes())
    expect walk.is_under_way() == straight.is_under_way()
    expect walk.outcome == straight.outcome

    // Nothing more can be done with a walk that's over, so it goes on from its last landing.
    if walk.outcome is not none { walk = walk.traced_to(walk.steps.last()?.at else 0) }
  }
}

// Three full strides that are each noticed, and then a fourth step.
fn after_four_steps(sheet: Sheet, fourth: Point, at: Ms) -> Walk {
  var walk = Walk(sheet.nave())
  for landing in [700, 1800, 2900] { stride(edit walk, walk.foot().x + 150, landing) }
  walk.lift()
  walk.advance_to(at)
  walk.step_to(fourth)
  expect walk.steps.size == 4 and walk.mistakes().size == 3
  walk
}

fn ending_of(take walk: Walk, frame_ms: Int) -> Outcome? {
  while walk.outcome is none { walk.advance_to(walk.now + frame_ms) }
  walk.outcome
}

test "a fourth mistake after the vows began is too late to get you shown out" {
  (at, noticed_at, outcome) = each(
    (58_776, 60_000, Outcome.shown_out),
    (58_777, 60_001, :too_late),
    (58_780, 60_004, :too_late),
  )
  var walk = after_four_steps(:chapel, Point(750, 0), at)
  expect walk.steps[3].mistake()?.at == noticed_at
  frame_ms = each(1, 17, 100)
  expect ending_of(walk, frame_ms) == outcome

  walk.advance_to(60_900)
  expect ending_of(walk.traced_to(59_000), frame_ms) == outcome
  expect walk.traced_to(60_900).outcome == outcome
}

test "a fourth mistake just before the hush gets you shown out, and one as it begins objects" {
  (fourth, at, noticed_at, outcome) = each(
    (Point(730, 40), 43_290, 43_998, Outcome.shown_out),
    (Point(750, 0), 43_460, 44_000, Outcome.objected),
  )
  walk = after_four_steps(:cathedral, fourth, at)
  expect walk.steps[3].mistake()?.at == noticed_at
  expect walk.steps[3].arrivals.any(
    arrival => arrival.is_noticed and 44_000 <= arrival.at <= 44_034
  )
  expect ending_of(walk, each(1, 17, 100)) == outcome
}
