// Places each warning's caption where a line, its leader, can plainly join it to its dial.
import ../rules/noises { Source }
import ./pixels { Patch, Pixels }
import ./room

// A line that passed within this many pixels of a patch could seem to end there.
const berth = 3.0

// A leader is made up to this many pixels longer, to keep it clear of the other warnings.
const longest_detour = 250.0

const retries = 3

pub data Dial { middle: Pixels, radius: F64 }

pub data Leader { from: Pixels, to: Pixels }

pub data Caption { source: Source, dial: Dial, patch: Patch }

// It runs from the dial's rim to the nearest edge of the patch.
pub fn Dial.leader_to(self, patch: Patch) -> Leader {
  to = Pixels(
    @middle.x.clamp(F64(patch.left), F64(patch.right)),
    @middle.y.clamp(F64(patch.top), F64(patch.bottom)),
  )
  Leader { from: @middle + Pixels.polar((to - @middle).angle(), @radius), to }
}

// Moves each caption off what's `taken`. An earlier one may hem in a later one's dial, and then
// they're placed again with that one first.
pub fn place(
  take wanted: List<Caption>,
  taken: [Patch],
  dials: [Patch],
  canvas: Patch,
) -> List<Caption> {
  var placed = place_in_turn(wanted, taken, dials, canvas)
  for _ in 0..retries {
    index = placed.find_last_where(caption => not caption.is_plain(placed, dials)) else break
    hemmed_in = wanted.remove(index)
    wanted.insert(0, hemmed_in)
    placed = place_in_turn(wanted, taken, dials, canvas)
  }

  placed
}

fn place_in_turn(
  wanted: [Caption],
  taken: [Patch],
  dials: [Patch],
  canvas: Patch,
) -> List<Caption> {
  var placed = List<Caption>(), avoided = taken.list()
  for caption in wanted {
    patch = room_for(caption, placed, avoided, dials, canvas)
    placed.push(caption.moved_to(patch))
    avoided.push(patch)
  }

  placed
}

// Room near where it's wanted, or else as near to its dial as there is. With no room among the
// heads, it still keeps clear of the dials if it can.
fn room_for(
  caption: Caption,
  others: [Caption],
  taken: [Patch],
  dials: [Patch],
  canvas: Patch,
) -> Patch {
  nearby = room.find(caption.patch, taken, canvas)
  if nearby is some(patch) and caption.moved_to(patch).is_plain(others, dials) { return patch }

  best = room.everywhere(caption.patch, taken, canvas).min_by(patch => {
    moved = caption.moved_to(patch)
    moved.leader().length() + if moved.is_plain(others, dials) { 0.0 } else { longest_detour }
  })

  best else room.find(caption.patch, dials, canvas) else caption.patch
}

fn Caption.moved_to(self, patch: Patch) -> Caption { Caption { ..self, patch } }

fn Caption.leader(self) -> Leader { @dial.leader_to(@patch) }

// Its leader touches no other dial or caption, and no other leader touches it.
fn Caption.is_plain(self, captions: [Caption], dials: [Patch]) -> Bool {
  leader = @leader()
  if dials.any(dial => leader.touches(dial) and not dial.has(@dial.middle)) { return false }

  not captions.any(
    other => other.source != @source
      and (leader.touches(other.patch) or other.leader().touches(@patch))
  )
}

fn Leader.length(self) -> F64 { (@to - @from).length() }

fn Leader.touches(self, patch: Patch) -> Bool {
  half = patch.size() / 2.0 + Pixels.square(berth)
  (off, run) = ((@from + @to) / 2.0 - patch.middle(), (@to - @from) / 2.0)

  // If they're apart, there's a gap along one side of the patch, or across the line.
  off.x.abs() <= half.x + run.x.abs()
    and off.y.abs() <= half.y + run.y.abs()
    and (off.x * run.y - off.y * run.x).abs() <= half.x * run.y.abs() + half.y * run.x.abs()
}
