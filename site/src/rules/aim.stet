// Turns wherever the player is pointing into a place that a foot could go.
import ./geometry { Point, distance }
import ./hearing { max_stride, min_stride }
import ./nave { Nave }

// The footprint goes as far toward `target` as it can. It slides along the edge of the aisle, and
// stops short of an obstacle that it can't clear.
pub fn footprint(nave: Nave, foot: Point, target: Point, longest: Int) -> Point? {
  claim if result is some(place) {
    nave.can_stand_on(place) and min_stride <= distance(foot, place) <= longest
  }

  // Any step that the rules allow can be aimed at, so a silent route's can.
  spec is_allowed = nave.can_stand_on(target) and min_stride <= distance(foot, target) <= longest
  claim if is_allowed { result == target }

  aisle = nave.aisle()
  way = target.minus(foot)
  whole = distance(foot, target)
  for length in reverse min_stride..=min(whole, longest) {
    // The first place that's tried is the target itself.
    invariant if is_allowed { length == whole }

    x = (foot.x + way.x * length / whole).clamp(aisle.west, aisle.east)
    y = (foot.y + way.y * length / whole).clamp(aisle.north, aisle.south)
    place = Point(x, y)
    if nave.can_stand_on(place) and min_stride <= distance(foot, place) <= longest { return place }
  }

  none
}

// Shortens an offset from the foot, if it's longer than any stride.
pub fn within_stride(offset: Point) -> Point {
  length = max(distance(Point(0, 0), offset), max_stride)
  Point(offset.x * max_stride / length, offset.y * max_stride / length)
}
