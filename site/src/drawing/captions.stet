// Places each warning's caption where a line, its leader, can plainly join it to its dial.
import ../rules/noises { Source }
import ./dial { Dial, Leader }
import ./pixels { Patch }
import ./space { Space }

// A leader is made up to this much longer, to keep it clear of the other warnings.
const longest_detour_pixels = 250.0

const retries = 3

pub data Caption { source: Source, dial: Dial, patch: Patch }

// Moves each caption off what's in the space. An earlier one may hem in a later one's dial, and
// then they're placed again with that one first.
pub fn place(take wanted: List<Caption>, space: Space) -> List<Caption> {
  var placed = place_in_turn(wanted, space)
  for _ in 0..retries {
    index = placed.find_last_where(caption => not caption.is_plain(placed, space.dials)) else break
    hemmed_in = wanted.remove(index)
    wanted.insert(0, hemmed_in)
    placed = place_in_turn(wanted, space)
  }

  placed
}

fn place_in_turn(wanted: [Caption], take space: Space) -> List<Caption> {
  var placed = List<Caption>()
  for caption in wanted {
    patch = room_for(caption, placed, space)
      else space.room_off_the_dials(caption.patch)
      else caption.patch
    placed.push(caption.moved_to(patch))
    space.add(patch)
  }

  placed
}

// Room near where it's wanted, if it's plain there, or else as near to its dial as there is.
fn room_for(caption: Caption, others: [Caption], space: Space) -> Patch? {
  nearby = space.room_near(caption.patch)
  if nearby is some(patch) and caption.moved_to(patch).is_plain(others, space.dials) {
    return patch
  }

  space.room_anywhere(caption.patch).min_by(patch => {
    moved = caption.moved_to(patch)
    penalty = if moved.is_plain(others, space.dials) { 0.0 } else { longest_detour_pixels }
    moved.leader().length() + penalty
  })
}

fn Caption.moved_to(self, patch: Patch) -> Caption { Caption { ..self, patch } }

fn Caption.leader(self) -> Leader { @dial.leader_to(@patch) }

// Its leader touches no other dial or caption, and no other leader touches it. A dial that's on top
// of its own doesn't count, since no leader could miss that.
fn Caption.is_plain(self, captions: [Caption], dials: [Dial]) -> Bool {
  leader = @leader()
  if dials.any(
    other => leader.touches(other.patch) and other != @dial and not @dial.is_under(other)
  ) {
    return false
  }

  not captions.any(
    other => other.source != @source
      and (leader.touches(other.patch) or other.leader().touches(@patch))
  )
}
