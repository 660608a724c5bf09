// Finds room on the canvas for one more patch.
import ./pixels { Patch }

// The nearest clear place that `wanted` gets to by stepping aside from a few patches in turn.
pub fn find(wanted: Patch, taken: [Patch], canvas: Patch) -> Patch? {
  claim if result is some(found) {
    is_same_size(found, wanted) and every other in taken { shares_no_pixel(found, other) }
  }

  claim if is_clear(wanted, taken, canvas) { result == wanted }

  if is_clear(wanted, taken, canvas) { return wanted }
  var latest: List<Patch> = [wanted], tried = List<Patch>()
  for _ in 0..4 {
    invariant every patch in latest { is_same_size(patch, wanted) }
    invariant every patch in tried { is_same_size(patch, wanted) }

    latest = steps_aside(latest, taken)
    tried.extend(latest)
  }

  tried
    .sorted_by(patch => (patch.left - wanted.left).abs() + (patch.top - wanted.top).abs())
    .first_where(patch => is_clear(patch, taken, canvas))
}

// Each clear place for a patch as large as `wanted`, on a grid over the whole canvas. A large
// canvas's grid is coarser, so that it's searched within a frame.
pub fn everywhere(wanted: Patch, taken: [Patch], canvas: Patch) -> List<Patch> {
  claim every found in result {
    is_same_size(found, wanted) and every other in taken { shares_no_pixel(found, other) }
  }

  spacing = max((canvas.right - canvas.left + canvas.bottom - canvas.top) / 170, 10)
  var clear = List<Patch>()
  for top in canvas.top..canvas.bottom by spacing {
    for left in canvas.left..canvas.right by spacing {
      patch = moved(wanted, left - wanted.left, top - wanted.top)
      if is_clear(patch, taken, canvas) { clear.push(patch) }
    }
  }

  clear
}

spec fn is_same_size(a: Patch, b: Patch) -> Bool {
  a.right - a.left == b.right - b.left and a.bottom - a.top == b.bottom - b.top
}

spec fn shares_no_pixel(a: Patch, b: Patch) -> Bool {
  every x: Int {
    every y: Int { not (has_pixel(a, x, y) and has_pixel(b, x, y)) }
  }
}

spec fn has_pixel(patch: Patch, x: Int, y: Int) -> Bool {
  patch.left <= x <= patch.right and patch.top <= y <= patch.bottom
}

fn is_clear(patch: Patch, taken: [Patch], canvas: Patch) -> Bool {
  is_on_canvas = canvas.left <= patch.left
    and patch.right <= canvas.right
    and canvas.top <= patch.top
    and patch.bottom <= canvas.bottom
  is_on_canvas and not taken.any(other => overlap(patch, other))
}

fn overlap(a: Patch, b: Patch) -> Bool {
  a.left <= b.right and b.left <= a.right and a.top <= b.bottom and b.top <= a.bottom
}

// A patch steps aside from the first thing in its way, so a crowded canvas takes no longer to
// search.
fn steps_aside(patches: [Patch], taken: [Patch]) -> List<Patch> {
  var found = List<Patch>()
  for patch in patches {
    other = taken.first_where(it => overlap(patch, it)) else continue
    found.append(beside(patch, other))
  }

  found
}

fn beside(patch: Patch, other: Patch) -> List<Patch> {
  [
    moved(patch, other.right + 1 - patch.left, 0),
    moved(patch, other.left - 1 - patch.right, 0),
    moved(patch, 0, other.top - 1 - patch.bottom),
    moved(patch, 0, other.bottom + 1 - patch.top),
  ]
}

fn moved(patch: Patch, x: Int, y: Int) -> Patch {
  Patch {
    left: patch.left + x,
    top: patch.top + y,
    right: patch.right + x,
    bottom: patch.bottom + y,
  }
}
