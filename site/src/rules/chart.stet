// Six seconds of a stride's chances, and the moment that they're measured against.
import ./aim
import ./chances { Span, is_within }
import ./geometry { Point }
import ./hearing { max_stride }
import ./walk { Walk }

pub const length_ms = 6000

pub data Chart { from: Int, mark: Int, chances: List<Span> }

pub fn Chart.new(found: [Span], from: Int, mark: Int) -> Chart {
  claim every at: Int {
    is_within(result.chances, at) == (from <= at < from + 6000 and is_within(found, at))
  }

  Chart { from, mark, chances: chances.overlaps(found, [Span { from, until: from + length_ms }]) }
}

// What's coming for the whole stride toward `target`, however far the leg has stretched.
pub fn of_aim(walk: Walk, target: Point) -> Chart {
  found = match aim.footprint(walk.nave, walk.foot(), target, max_stride) {
    some(place) => chances.ahead(walk, place, aim.reach_for(walk.nave, walk.foot(), target))
    none => []
  }

  Chart(found, walk.now, walk.now)
}
