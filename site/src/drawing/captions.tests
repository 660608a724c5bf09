import ../rules/geometry { Point }
import ../rules/noises { Noise }
import ./pixels { Pixels }

const canvas = Patch { left: 0, top: 0, right: 600, bottom: 400 }

fn around(x: Int, y: Int, half_width: Int, half_height: Int) -> Patch {
  Patch {
    left: x - half_width,
    top: y - half_height,
    right: x + half_width,
    bottom: y + half_height,
  }
}

fn caption_for(noise: Noise, dial: Dial, x: Int, y: Int) -> Caption {
  Caption { source: Source { noise, place: Point(0, 0) }, dial, patch: around(x, y, 60, 10) }
}

fn space_with(dials: [Dial]) -> Space {
  var space = Space(canvas)
  for dial in dials { space.add_dial(dial) }
  space
}

// This walks along each leader, and doesn't ask `touches`.
fn crossings(placed: [Caption], dials: [Dial]) -> Int {
  placed.count(caption => {
    Leader { from, to } = caption.leader()
    others = dials.filter(dial => dial != caption.dial).map(dial => dial.patch)
      + placed.filter(other => other != caption).map(other => other.patch)
    points = List.filled_by(201, i => from + (to - from) * (F64(i) / 200.0))
    others.any(patch => points.any(point => patch.has(point)))
  })
}

test "a caption stays where it's wanted, unless its leader would pass through another dial" {
  (own, between) = (Dial.stand_in(Pixels(100.0, 200.0)), Dial.stand_in(Pixels(250.0, 200.0)))
  caption = caption_for(:cough, own, 400, 200)
  expect place([caption], space_with([own])) == [caption]
  expect crossings([caption], [own, between]) == 1

  placed = place([caption], space_with([own, between]))
  expect crossings(placed, [own, between]) == 0 and placed[0].leader().length() < 20.0
}

test "a caption makes way for a later one, whose dial it would shut into a corner" {
  dials = [21.0, 64.0].map(x => Dial.stand_in(Pixels(x, 21.0)))
  wanted = [caption_for(:cough, dials[1], 60, 54), caption_for(:bell, dials[0], 60, 54)]
  expect crossings(place_in_turn(wanted, space_with(dials)), dials) == 1
  expect crossings(place(wanted, space_with(dials)), dials) == 0
}

test "a caption isn't moved for a dial that's piled on its own" {
  dials = [100.0, 110.0].map(x => Dial.stand_in(Pixels(x, 200.0)))
  caption = caption_for(:cough, dials[0], 400, 200)
  expect place([caption], space_with(dials)) == [caption]
}
