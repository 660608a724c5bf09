// Turns wherever the player is pointing into a place that a foot could go.
import ./geometry { Point, distance }
import ./hearing { Stride, max_stride, min_stride }
import ./nave { Nave }

// The footprint goes as far toward `target` as it can. It slides along the edge of the aisle, and
// stops short of an obstacle that it can't clear.
pub fn footprint(nave: Nave, foot: Point, target: Point, longest: Int) -> Point? {
  claim if result is some(place) {
    nave.can_stand_on(place) and min_stride <= distance(foot, place) <= longest
  }

  // Any step that the rules allow can be aimed at, so a silent route's can.
  spec is_allowed = nave.can_stand_on(target) and min_stride <= distance(foot, target) <= longest
  claim if is_allowed { result == target }

  aisle = nave.aisle()
  way = target.minus(foot)
  whole = distance(foot, target)
  for length in reverse min_stride..=min(whole, longest) {
    // The first place that's tried is the target itself.
    invariant if is_allowed { length == whole }

    x = (foot.x + way.x * length / whole).clamp(aisle.west, aisle.east)
    y = (foot.y + way.y * length / whole).clamp(aisle.north, aisle.south)
    place = Point(x, y)
    if nave.can_stand_on(place) and min_stride <= distance(foot, place) <= longest { return place }
  }

  none
}

// Shortens an offset from the foot, if it's longer than any stride.
pub fn within_stride(offset: Point) -> Point {
  length = max(distance(Point(0, 0), offset), max_stride)
  Point(offset.x * max_stride / length, offset.y * max_stride / length)
}

// How far the leg has to stretch before letting go lands the whole stride. That can be more than
// the stride's length, since a footprint that slides along the edge of the aisle gets there late.
pub fn reach_for(nave: Nave, foot: Point, target: Point) -> Stride {
  spec whole_stride = footprint(nave, foot, target, max_stride)
  claim every longest in result..=max_stride {
    footprint(nave, foot, target, longest) == whole_stride
  }

  claim result == min_stride or footprint(nave, foot, target, result - 1) != whole_stride

  whole = footprint(nave, foot, target, max_stride)
  var reach: Stride = max_stride
  while reach > min_stride and footprint(nave, foot, target, reach - 1) == whole { reach -= 1 }
  reach
}
