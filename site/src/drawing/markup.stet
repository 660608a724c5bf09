// What the draftsman adds in pencil: ticks for squeaks that got by, and clouds round those that
// didn't.
import browser
import math { pi }
import ../rules/geometry { Rect }
import ../rules/hearing { Arrival }
import ../rules/nave { Nave }
import ../rules/notes { Note }
import ../rules/seating { Listener }
import ../rules/walk { Walk }
import ./layout { Layout, tag_pixels }
import ./pen { Ink, Pen }
import ./viewport { Spot }

const verdict_ms = 1100
const remark_ms = 5000

pub fn draw(pen: Pen, walk: Walk, notes: [Note], places: Layout) {
  // The leaders go first, so that none crosses a tag.
  for i, note in notes {
    cloud_and_leader(pen, walk.nave, note, places.tags[i], is_fresh(note, notes, walk.now))
  }

  for i, note in notes {
    fresh = is_fresh(note, notes, walk.now)
    pen.circle(places.tags[i], pen.pixels(tag_pixels / 2.0)).solid(:red, opacity: strength(fresh))
    pen.letter("{note.number}", places.tags[i], :red)
    if fresh and places.remark is some(place) {
      pen.letter(note.remark, place, :red, hand: :script)
    }
  }

  for step in walk.steps {
    for arrival in step.arrivals {
      if arrival.at <= walk.now < arrival.at + verdict_ms { verdict(pen, arrival, walk.now) }
    }
  }
}

fn verdict(pen: Pen, arrival: Arrival, now: Int) {
  age = F64(now - arrival.at) / F64(verdict_ms)
  (mark, ink) = if arrival.is_noticed { ("!", Ink.red) } else { ("✓", Ink.green) }
  ear = Spot.of(arrival.listener.ear)
  pen.circle(ear, 32.0).fill(ink, opacity: 0.7 * (1.0 - age))
  pen.letter(
    mark,
    ear + Spot(55.0, 0.0),
    ink,
    hand: :shout,
    opacity: 1.0 - age * age,
    drop: -10.0 * age,
  )
}

fn is_fresh(note: Note, notes: [Note], now: Int) -> Bool {
  note.number == notes.size and now < note.mistake.at + remark_ms
}

fn strength(fresh: Bool) -> F64 {
  if fresh { 1.0 } else { 0.5 }
}

fn cloud_and_leader(pen: Pen, nave: Nave, note: Note, tag: Spot, fresh: Bool) {
  ear = note.mistake.listener.ear
  heads = round_the_pew(nave, note.mistake.listener)
  cloud(pen, heads).stroke(:red, opacity: strength(fresh), width: 1.4)

  edge = Spot(F64(ear.x), F64(if ear.y < 0 { heads.north - 10 } else { heads.south + 10 }))
  pen.path([edge, tag]).stroke(:red, opacity: strength(fresh))
}

fn round_the_pew(nave: Nave, witness: Listener) -> Rect {
  var north = Int(witness.ear.y), south = Int(witness.ear.y)
  for other in nave.seating.listeners {
    if other.row != witness.row or other.ear.y.sign() != witness.ear.y.sign() { continue }
    north = min(north, other.ear.y)
    south = max(south, other.ear.y)
  }

  Rect { west: witness.ear.x - 40, north: north - 38, east: witness.ear.x + 40, south: south + 38 }
}

fn cloud(pen: Pen, area: Rect) -> Pen {
  (west, north, east, south) = (F64(area.west), F64(area.north), F64(area.east), F64(area.south))
  corners = [Spot(west, north), Spot(east, north), Spot(east, south), Spot(west, south)]
  pen.context.begin_path()
  for i, corner in corners {
    edge = corners[(i + 1) % 4] - corner
    puffs = (edge.length() / 28.0).round().to_int_clamped(1, 20)
    puff = edge / F64(puffs)
    for n in 0..puffs {
      center = corner + puff * (F64(n) + 0.5)
      pen.context.arc(center.x, center.y, puff.length() / 2.0, edge.angle() - pi, edge.angle())
    }
  }

  pen
}
