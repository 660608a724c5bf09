import test_tabs { wait }
import ../player { Player, at_each, slip_into }
import ../rules/geometry { Point }
import ../rules/hearing { Arrival }
import ../rules/route
import ../rules/sheets { Sheet }
import ../rules/solutions { route_for }

with test_tabs

// Twenty points along 40 cm of a circle, which is more than the gap between a ring's dots.
fn arc(center: Point, toward: Point, radius: F64) -> List<Point> {
  bearing = Spot.of(toward.minus(center)).angle()
  List.filled_by(20, i => {
    (Spot.of(center) + Spot.polar(bearing + F64(2 * i - 19) / radius, radius)).rounded()
  })
}

fn inked(player: Player, points: [Point]) -> Int {
  points.count(point => player.sees_ring_at(point.x, point.y))
}

test "a squeak's echo comes off the marble, solid and then dotted, and off no other wall" {
  player = slip_into(:minster)

  // The step lands at (300, 0). The north wall is at y = -320, and is marble from x = 300 eastward.
  player.stride(700ms)
  (image, marble, plaster) = (Point(300, -640), Point(380, -320), Point(220, -320))
  wait(1500ms)
  expect inked(player, arc(image, marble, 376.0)) == 20
  expect inked(player, arc(image, plaster, 376.0)) == 0
  wait(400ms)
  expect inked(player, arc(image, marble, 376.0)) == 0
  expect 2 < inked(player, arc(image, marble, 476.0)) < 15
  expect inked(player, arc(image, plaster, 476.0)) == 0
}

fn frame_before(arrival: Arrival) -> Int { arrival.at / 100 * 100 }

test "all the way down an aisle, each squeak and echo is drawn coming up to whoever hears it" {
  set_time_limit(10m)
  sheet = each(Sheet.minster, :basilica)
  var walk = Walk(sheet.nave())
  route.follow(edit walk, route_for(sheet), sheet.nave().vows_at)

  // Every echo that's heard is looked for, and each squeak at one of the ears that it reaches.
  arrivals = walk.steps.flat_map(
    step => step.arrivals.filter(
      arrival => arrival.wave.off is not none or arrival == step.arrivals[0]
    )
  )
  expect walk.nave.walls.all(wall => arrivals.any(arrival => arrival.wave.off == wall))

  // On a silent route every squeak is inside a band. They're told apart by a second tab, which has
  // the same service and nobody walking.
  (walking, still) = (Player(sheet), Player(sheet))
  for player in [walking, still] { player.tab.set_frame_rate(10) }
  walking.tab.click("Show me")
  still.tab.click("Slip in")

  at_each(arrivals.map(frame_before), now => {
    for arrival in arrivals.filter(it => frame_before(it) == now) {
      (center, ear) = (arrival.wave.center, arrival.listener.ear)
      radius = F64(now - arrival.wave.start) / 4.0 + 1.0
      expect arc(center, ear, radius).any(point => extra_ink(walking, still, point) > 30)

      // Behind it the two tabs agree, so it isn't a band that's out of step.
      behind = arc(center, ear, radius - 30.0)[10]
      if is_clear_of_squeaks(walk, behind, now) { expect extra_ink(walking, still, behind) == 0 }
    }
  })
}

fn extra_ink(player: Player, other: Player, point: Point) -> Int {
  player.color_at("#rings", point).a - other.color_at("#rings", point).a
}

fn is_clear_of_squeaks(walk: Walk, point: Point, now: Int) -> Bool {
  walk.steps.all(step => step.waves.all(wave => (now - wave.arrival_at(point)).abs() > 60))
}
