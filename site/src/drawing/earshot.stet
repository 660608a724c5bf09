// Marks each listener whom the step that's being aimed would reach.
import ../rules/geometry { Wall }
import ../rules/hearing { Arrival, is_drowned }
import ../rules/step { Step }
import ../rules/walk { Walk }
import ./pen { Pen }
import ./viewport { Spot }

pub fn draw(pen: Pen, walk: Walk, step: Step, has_lead_lines: Bool) {
  for arrival in step.arrivals {
    if has_lead_lines { lead_line(pen, step, arrival) }
    halo(pen, walk, arrival)
  }
}

// A halo is green while something that's loud enough is on that ear. An echo adds an outer one.
fn halo(pen: Pen, walk: Walk, arrival: Arrival) {
  ear = arrival.listener.ear
  circle = pen.circle(Spot.of(ear), if arrival.wave.off is none { 36.0 } else { 46.0 })
  if is_drowned(walk.covers, ear, arrival.loudness, walk.now) {
    circle.stroke(:green, width: 3.0)
  } else {
    circle.stroke(:yellow, width: 2.0)
  }
}

// A lead line follows the squeak's path, and is solid green if letting go now would get by.
fn lead_line(pen: Pen, step: Step, arrival: Arrival) {
  (foot, ear) = (Spot.of(step.to), Spot.of(arrival.listener.ear))
  corner = arrival.wave.off.map(wall => bounce(wall, Spot.of(arrival.wave.center), ear)) else foot
  line = pen.path([foot, corner, ear])
  if arrival.is_noticed {
    line.stroke(:red, width: 1.5, dashes: [5.0, 4.0])
  } else {
    line.stroke(:green, width: 3.0)
  }
}

// Every sheet's marble runs along the nave.
fn bounce(wall: Wall, image: Spot, ear: Spot) -> Spot {
  image + (ear - image) * ((F64(wall.from.y) - image.y) / (ear.y - image.y))
}
