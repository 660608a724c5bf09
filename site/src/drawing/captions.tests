import ../rules/geometry { Point }
import ../rules/noises { Noise }

const canvas = Patch { left: 0, top: 0, right: 600, bottom: 400 }

fn around(x: Int, y: Int, half_width: Int, half_height: Int) -> Patch {
  Patch {
    left: x - half_width,
    top: y - half_height,
    right: x + half_width,
    bottom: y + half_height,
  }
}

fn caption_for(noise: Noise, dial: Point, wanted: Point) -> Caption {
  Caption {
    source: Source { noise, place: dial },
    dial: Dial { middle: Pixels(F64(dial.x), F64(dial.y)), radius: 12.0 },
    patch: around(wanted.x, wanted.y, 60, 10),
  }
}

// This walks along each leader, and doesn't ask `touches`.
fn crossings(placed: [Caption], dials: [Patch]) -> Int {
  placed.count(caption => {
    Leader { from, to } = caption.leader()
    others = dials.filter(dial => not dial.has(caption.dial.middle))
      + placed.filter(other => other != caption).map(other => other.patch)
    points = List.filled_by(201, i => from + (to - from) * (F64(i) / 200.0))
    others.any(patch => points.any(point => patch.has(point)))
  })
}

test "a caption stays where it's wanted, unless its leader would pass through another dial" {
  caption = caption_for(:cough, Point(100, 200), Point(400, 200))
  (own, between) = (around(100, 200, 21, 21), around(250, 200, 21, 21))
  expect place([caption], [own], [own], canvas) == [caption]
  expect crossings([caption], [own, between]) == 1

  placed = place([caption], [own, between], [own, between], canvas)
  expect crossings(placed, [own, between]) == 0 and placed[0].leader().length() < 20.0
}

test "a caption makes way for a later one, whose dial it would shut into a corner" {
  dials = [around(21, 21, 21, 21), around(64, 21, 21, 21)]
  wanted = [
    caption_for(:cough, Point(64, 21), Point(60, 54)),
    caption_for(:bell, Point(21, 21), Point(60, 54)),
  ]
  expect crossings(place_in_turn(wanted, dials, dials, canvas), dials) == 1
  expect crossings(place(wanted, dials, dials, canvas), dials) == 0
}
