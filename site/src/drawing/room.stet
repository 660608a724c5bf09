// Finds room on the sheet for one more box. Everything here is in pixels on the screen.
import ../rules/geometry { Rect }

// The nearest clear place that `wanted` gets to by stepping aside from a few boxes in turn.
pub fn find(wanted: Rect, taken: [Rect], sheet: Rect) -> Rect? {
  claim if result is some(found) {
    is_same_size(found, wanted) and every other in taken { shares_no_pixel(found, other) }
  }

  claim if is_clear(wanted, taken, sheet) { result == wanted }

  if is_clear(wanted, taken, sheet) { return wanted }
  var latest: List<Rect> = [wanted], tried = List<Rect>()
  for _ in 0..4 {
    invariant every box in latest { is_same_size(box, wanted) }
    invariant every box in tried { is_same_size(box, wanted) }

    latest = steps_aside(latest, taken)
    tried.extend(latest)
  }

  tried
    .sorted_by(box => (box.west - wanted.west).abs() + (box.north - wanted.north).abs())
    .first_where(box => is_clear(box, taken, sheet))
}

// Each clear place for a box as large as `wanted`, on a grid over the whole sheet. A large sheet's
// grid is coarser, so that it's searched within a frame.
pub fn everywhere(wanted: Rect, taken: [Rect], sheet: Rect) -> List<Rect> {
  claim every found in result {
    is_same_size(found, wanted) and every other in taken { shares_no_pixel(found, other) }
  }

  spacing = max((sheet.east - sheet.west + sheet.south - sheet.north) / 170, 10)
  var clear = List<Rect>()
  for north in sheet.north..sheet.south by spacing {
    for west in sheet.west..sheet.east by spacing {
      box = moved(wanted, west - wanted.west, north - wanted.north)
      if is_clear(box, taken, sheet) { clear.push(box) }
    }
  }

  clear
}

spec fn is_same_size(a: Rect, b: Rect) -> Bool {
  a.east - a.west == b.east - b.west and a.south - a.north == b.south - b.north
}

spec fn shares_no_pixel(a: Rect, b: Rect) -> Bool {
  every pixel: geometry.Point { not (a.has(pixel) and b.has(pixel)) }
}

fn is_clear(box: Rect, taken: [Rect], sheet: Rect) -> Bool {
  is_on_sheet = sheet.west <= box.west
    and box.east <= sheet.east
    and sheet.north <= box.north
    and box.south <= sheet.south
  is_on_sheet and not taken.any(other => overlap(box, other))
}

fn overlap(a: Rect, b: Rect) -> Bool {
  a.west <= b.east and b.west <= a.east and a.north <= b.south and b.north <= a.south
}

// A box steps aside from the first thing in its way, so a crowded sheet takes no longer to search.
fn steps_aside(boxes: [Rect], taken: [Rect]) -> List<Rect> {
  var found = List<Rect>()
  for box in boxes {
    other = taken.first_where(it => overlap(box, it)) else continue
    found.append(beside(box, other))
  }

  found
}

fn beside(box: Rect, other: Rect) -> List<Rect> {
  [
    moved(box, other.east + 1 - box.west, 0),
    moved(box, other.west - 1 - box.east, 0),
    moved(box, 0, other.north - 1 - box.south),
    moved(box, 0, other.south + 1 - box.north),
  ]
}

fn moved(box: Rect, x: Int, y: Int) -> Rect {
  Rect { west: box.west + x, north: box.north + y, east: box.east + x, south: box.south + y }
}
