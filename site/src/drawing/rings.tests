import test_tabs { wait }
import ../player { Player, Screen, at_each, slip_into }
import ../rules/geometry { Point }
import ../rules/hearing { Arrival }
import ../rules/noises { covers_of }
import ../rules/route
import ../rules/sheets { Sheet }
import ../rules/solutions { route_for }
import ../rules/sound { Wave }

with test_tabs

test "the first cough's band is three meters wide, and moves at 2.5 meters a second" {
  player = slip_into(:chapel)

  // It starts at (720, -460) at 2.2 s, so at 5 s it lies between y = -60 and y = 240.
  wait(5s)
  expect [-90, -30, 210, 270].map(y => player.sees_ring_at(720, y)) == [false, true, true, false]
  expect player.color_at("#rings", Point(720, -30)).a > player.color_at("#rings", Point(720, 210)).a
}

// The side of an echo's fan can miss an ear by under a centimeter, and so share its pixel.
fn is_beside_a_band(waves: [Wave], ear: Point, now: Int) -> Bool {
  [-1, 1].any(y => waves.any(wave => wave.is_washing_over(ear.plus(Point(0, y)), now)))
}

// Compares the canvas with what each ear hears, every two seconds. Returns the waves that were on
// each ear that it looked at.
fn expect_bands_as_heard(player: Player, sheet: Sheet, until: Int) -> List<List<Wave>> {
  waves = covers_of(sheet.nave().cues, sheet.nave().walls).map(cover => cover.wave)

  var looks = List<List<Wave>>()
  for now in 2000..=until by 2000 {
    wait(2s)
    for listener in sheet.nave().seating.listeners {
      ear = listener.ear
      heard = [-90, 0, 90].map(slip => waves.filter(wave => wave.is_washing_over(ear, now + slip)))
      if heard[0] != heard[2] { continue }  // An edge is within a frame of this ear.
      if heard[1].is_empty() and is_beside_a_band(waves, ear, now) { continue }
      expect player.sees_ring_at(ear.x, ear.y) == not heard[1].is_empty()
      looks.push(heard[1])
    }
  }

  expect looks.any(heard => heard.is_empty()) and looks.any(heard => not heard.is_empty())
  looks
}

test "the canvas is white just where something can be heard, echoes included" {
  set_time_limit(120s)
  (sheet, screen) = each((Sheet.minster, Screen.laptop), (:basilica, :laptop), (:cathedral, :phone))
  looks = expect_bands_as_heard(slip_into(sheet, screen: screen), sheet, 14_000)
  expect looks.any(heard => not heard.is_empty() and heard.all(wave => wave.off is not none))
}

test "the bands are as they're heard on the sheets with no marble, and on sharp screens" {
  set_time_limit(120s)
  (sheet, screen) =
    each((Sheet.chapel, Screen.phone_on_its_side), (:parish, :small_phone), (:abbey, :phone))
  player = slip_into(sheet, screen: screen)
  player.tab.set_frame_rate(10)
  _ = expect_bands_as_heard(player, sheet, 14_000)
}

test "the bands are as they're heard through the hush, and on to the vows" {
  set_time_limit(10m)
  player = slip_into(:cathedral, screen: :phone)
  player.tab.set_frame_rate(10)
  looks = expect_bands_as_heard(player, :cathedral, 118_000)
  expect looks.any(heard => heard.any(wave => 44_000 <= wave.start < 60_000))
}

// Points that are `apart` cm from each other on a circle. Unless it's told otherwise, they cover
// 40 cm, which is more than the gap between a ring's dots.
fn arc(
  center: Point,
  toward: Point,
  radius: F64,
  count: Int = 20,
  apart: F64 = 2.0,
) -> List<Point> {
  bearing = Spot.of(toward.minus(center)).angle()
  List.filled_by(count, i => {
    along = F64(2 * i + 1 - count) / 2.0 * apart
    (Spot.of(center) + Spot.polar(bearing + along / radius, radius)).rounded()
  })
}

fn inked(player: Player, points: [Point]) -> Int {
  points.count(point => player.sees_ring_at(point.x, point.y))
}

// Forty points up the aisle from a step to x = 300, on a circle round it.
fn ahead(radius: F64) -> List<Point> {
  arc(Point(300, 0), Point(700, 79), radius, count: 40, apart: radius / 100.0)
}

test "a squeak's ring is solid as far as a guest can hear it, and dotted as far as an aunt can" {
  player = slip_into(:minster)

  // A stride of 150 cm carries 410 cm to a guest, and 710 cm to an aunt.
  player.stride(700ms)
  wait(1600ms)
  expect inked(player, ahead(401.0)) == 40
  wait(100ms)
  expect 5 < inked(player, ahead(426.0)) < 30
  wait(1100ms)
  expect 5 < inked(player, ahead(701.0)) < 30
  wait(100ms)
  expect inked(player, ahead(726.0)) == 0
}

test "with no aunt on the sheet, a squeak's ring ends where it stops being solid" {
  set_time_limit(120s)
  sheet = each(Sheet.chapel, :parish, :abbey)
  player = slip_into(sheet)
  player.stride(700ms)
  for (pause, radius) in [(1s, 251.0), (600ms, 401.0)] {
    wait(pause)
    expect inked(player, ahead(radius)) == 40
  }

  for (pause, radius) in [(100ms, 426.0), (300ms, 501.0)] {
    wait(pause)
    dots = inked(player, ahead(radius))
    expect if sheet == :abbey { 5 < dots < 30 } else { dots == 0 }
  }

  player.tab.click("Key")
  expect player.reading(".legend").contains("Dots are only drawn where there's an aunt.")
}

test "a squeak's echo comes off the marble, solid and then dotted, and off no other wall" {
  player = slip_into(:minster)

  // The step lands at (300, 0). The north wall is at y = -320, and is marble from x = 300 eastward.
  player.stride(700ms)
  (image, marble, plaster) = (Point(300, -640), Point(380, -320), Point(220, -320))
  wait(1500ms)
  expect inked(player, arc(image, marble, 376.0)) == 20
  expect inked(player, arc(image, plaster, 376.0)) == 0
  wait(400ms)
  expect inked(player, arc(image, marble, 376.0)) == 0
  expect 2 < inked(player, arc(image, marble, 476.0)) < 15
  expect inked(player, arc(image, plaster, 476.0)) == 0
}

fn frame_before(arrival: Arrival) -> Int { arrival.at / 100 * 100 }

test "all the way down an aisle, each squeak and echo is drawn coming up to whoever hears it" {
  set_time_limit(10m)
  sheet = each(Sheet.minster, :basilica)
  var walk = Walk(sheet.nave())
  route.follow(edit walk, route_for(sheet), sheet.nave().vows_at)

  // Every echo that's heard is looked for, and each squeak at one of the ears that it reaches.
  arrivals = walk.steps.flat_map(
    step => step.arrivals.filter(
      arrival => arrival.wave.off is not none or arrival == step.arrivals[0]
    )
  )
  expect walk.nave.walls.all(wall => arrivals.any(arrival => arrival.wave.off == wall))

  // On a silent route every squeak is inside a band. They're told apart by a second tab, which has
  // the same service and nobody walking.
  (walking, still) = (Player(sheet), Player(sheet))
  for player in [walking, still] { player.tab.set_frame_rate(10) }
  walking.tab.click("Show me")
  still.tab.click("Slip in")

  at_each(arrivals.map(frame_before), now => {
    for arrival in arrivals.filter(it => frame_before(it) == now) {
      (center, ear) = (arrival.wave.center, arrival.listener.ear)
      radius = F64(now - arrival.wave.start) / 4.0 + 1.0
      expect arc(center, ear, radius).any(point => extra_ink(walking, still, point) > 30)

      // Behind it the two tabs agree, so it isn't a band that's out of step.
      behind = arc(center, ear, radius - 30.0)[10]
      if is_clear_of_squeaks(walk, behind, now) { expect extra_ink(walking, still, behind) == 0 }
    }
  })
}

fn extra_ink(player: Player, other: Player, point: Point) -> Int {
  player.color_at("#rings", point).a - other.color_at("#rings", point).a
}

fn is_clear_of_squeaks(walk: Walk, point: Point, now: Int) -> Bool {
  walk.steps.all(step => step.waves.all(wave => (now - wave.arrival_at(point)).abs() > 60))
}
