// Places each warning's caption where a line, its leader, can plainly join it to its dial.
// Everything here is in pixels on the screen.
import ../rules/geometry { Rect }
import ../rules/noises { Source }
import ./room
import ./viewport { Spot }

// A line that passed any nearer than this to a box could seem to end there.
const berth = 3.0

// A leader is made up to this much longer, to keep it clear of the other warnings.
const longest_detour = 250.0

const retries = 3

pub data Dial { middle: Spot, radius: F64 }

pub data Leader { from: Spot, to: Spot }

pub data Caption { source: Source, dial: Dial, box: Rect }

// It runs from the dial's rim to the nearest edge of the box.
pub fn Dial.leader_to(self, box: Rect) -> Leader {
  to = Spot(
    @middle.x.clamp(F64(box.west), F64(box.east)),
    @middle.y.clamp(F64(box.north), F64(box.south)),
  )
  Leader { from: @middle + Spot.polar((to - @middle).angle(), @radius), to }
}

// Moves each caption off what's `taken`. An earlier one may hem in a later one's dial, and then
// they're placed again with that one first.
pub fn place(
  take wanted: List<Caption>,
  taken: [Rect],
  dials: [Rect],
  sheet: Rect,
) -> List<Caption> {
  var placed = place_in_turn(wanted, taken, dials, sheet)
  for _ in 0..retries {
    index = placed.find_last_where(caption => not caption.is_plain(placed, dials)) else break
    hemmed_in = wanted.remove(index)
    wanted.insert(0, hemmed_in)
    placed = place_in_turn(wanted, taken, dials, sheet)
  }

  placed
}

fn place_in_turn(wanted: [Caption], taken: [Rect], dials: [Rect], sheet: Rect) -> List<Caption> {
  var placed = List<Caption>(), avoided = taken.list()
  for caption in wanted {
    box = room_for(caption, placed, avoided, dials, sheet)
    placed.push(caption.moved_to(box))
    avoided.push(box)
  }

  placed
}

// Room near where it's wanted, or else as near to its dial as there is. With no room among the
// heads, it still keeps clear of the dials if it can.
fn room_for(
  caption: Caption,
  others: [Caption],
  taken: [Rect],
  dials: [Rect],
  sheet: Rect,
) -> Rect {
  nearby = room.find(caption.box, taken, sheet)
  if nearby is some(box) and caption.moved_to(box).is_plain(others, dials) { return box }

  best = room.everywhere(caption.box, taken, sheet).min_by(box => {
    moved = caption.moved_to(box)
    moved.leader().length() + if moved.is_plain(others, dials) { 0.0 } else { longest_detour }
  })

  best else room.find(caption.box, dials, sheet) else caption.box
}

fn Caption.moved_to(self, box: Rect) -> Caption { Caption { ..self, box } }

fn Caption.leader(self) -> Leader { @dial.leader_to(@box) }

// Its leader touches no other dial or caption, and no other leader touches it.
fn Caption.is_plain(self, captions: [Caption], dials: [Rect]) -> Bool {
  leader = @leader()
  if dials.any(dial => leader.touches(dial) and not dial.has(@dial.middle.rounded())) {
    return false
  }

  not captions.any(
    other => other.source != @source and (leader.touches(other.box) or other.leader().touches(@box))
  )
}

fn Leader.length(self) -> F64 { (@to - @from).length() }

fn Leader.touches(self, box: Rect) -> Bool {
  half = Spot(F64(box.east - box.west), F64(box.south - box.north)) / 2.0 + Spot(berth, berth)
  middle = Spot(F64(box.west + box.east), F64(box.north + box.south)) / 2.0
  (off, run) = ((@from + @to) / 2.0 - middle, (@to - @from) / 2.0)

  // If they're apart, there's a gap along one side of the box, or across the line.
  off.x.abs() <= half.x + run.x.abs()
    and off.y.abs() <= half.y + run.y.abs()
    and (off.x * run.y - off.y * run.x).abs() <= half.x * run.y.abs() + half.y * run.x.abs()
}
