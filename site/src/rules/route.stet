// Finds a silent route down an aisle. The search only proposes one, and `walked` decides, by
// walking it under the same rules as a player.
import ./chances
import ./geometry { Point, distance }
import ./hearing { Stride }
import ./nave { Nave, entrance }
import ./noises { Cover }
import ./sound { Ms }
import ./step { recovery_ms, stretch_ms_per_cm }
import ./walk { Walk }

// A route is for people, so each of its steps would still be silent this much sooner or later.
pub const leeway_ms = 200

const grid_spacing = 25
const lanes = [0, -55, 55]

pub data Move { to: Point, at: Ms }

// Lets the clock run on to `now`, taking each of the route's steps as it comes due.
pub fn follow(edit walk: Walk, route: [Move], now: Ms) {
  claim walk.nave == old walk.nave

  for move in route[walk.steps.size..] {
    walk.lift()
    if move.at > now { break }
    walk.advance_to(move.at)
    walk.step_to(move.to)
  }

  walk.advance_to(now)
}

// How the route has turned out, a moment before the vows. The claims on Walk say what its outcome
// means, so a slip here or in `follow` can't pass off a bad route as silent.
pub fn walked(nave: Nave, route: [Move]) -> Walk {
  claim result.nave == nave

  var walk = Walk(nave)
  follow(edit walk, route, nave.vows_at - 1)
  walk
}

// Standing still makes no sound, so the soonest way to each place is the only one worth keeping.
pub fn find(nave: Nave, leeway: Int = leeway_ms) -> List<Move>? {
  covers = noises.covers_of(nave.cues, nave.walls)
  var routes: List<List<Move>> = [[]]
  for place in footholds(nave) {
    onward = routes.filter_map(route => extended(route, place, nave, covers, leeway))
    if onward.min_by(finish) is some(soonest) { routes.push(soonest) }
  }

  routes.filter(route => nave.goal().has(last_place(route))).min_by(finish)
}

pub fn finish(route: List<Move>) -> Int { route.last()?.at else 0 }

fn last_place(route: [Move]) -> Point { route.last()?.to else entrance }

// These run from west to east.
fn footholds(nave: Nave) -> List<Point> {
  var places = List<Point>()
  for x in entrance.x + grid_spacing..=nave.aisle().east by grid_spacing {
    for y in lanes { places.push(Point(x, y)) }
  }

  places.filter(place => nave.can_stand_on(place))
}

// The route with one more step, which is taken as soon as it's safe.
fn extended(route: [Move], to: Point, nave: Nave, covers: [Cover], leeway: Int) -> List<Move>? {
  stride = try Stride.of(distance(last_place(route), to))
  lifted_at = if route.last() is some(move) { move.at + recovery_ms } else { 0 }
  found = chances.of_stride(to, stride, lifted_at + stride * stretch_ms_per_cm, nave, covers)
  chance = try found.first_where(span => span.until - span.from > 2 * leeway)
  route + [Move { to, at: chance.from + leeway }]
}
