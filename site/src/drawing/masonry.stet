// The building itself: its walls, piers and outbuildings.
import browser
import math { pi }
import ../rules/geometry { Wall }
import ../rules/nave { Annex, Nave, side_aisle_width }
import ../rules/seating { row_spacing, row_x }
import ./pen { Label, Pen }
import ./viewport { Spot }

pub const wall_thickness = 30
const bay = 3 * row_spacing

// Traces the edge of the floor, or a line that's `margin` outside it.
pub fn outline(pen: Pen, nave: Nave, margin: Int = 0) -> Pen {
  half = nave.half_width() + margin
  if nave.east_end == :square {
    return pen.box(-margin, -half, margin + nave.chancel_x() + half, 2 * half)
  }

  path = pen.line(-margin, half, -margin, -half)
  path.context.arc(nave.chancel_x(), 0, half, -pi / 2.0, pi / 2.0)
  path.context.close_path()
  path
}

pub fn draw(pen: Pen, nave: Nave) {
  buttresses(pen, nave)
  for annex in nave.annexes { outbuilding(pen, annex) }
  shell(pen, nave)
  for x in bay_lines(nave) { vault(pen, nave, x) }
  for wall in nave.walls { marble(pen, wall) }
  west_door(pen)
}

pub fn labels(nave: Nave) -> List<Label> {
  var found = List<Label>()
  for annex in nave.annexes {
    floor = annex.floor
    edge = if floor.north < 0 { floor.north + 32 } else { floor.south - 30 }
    place = Spot(F64(floor.west + floor.east) / 2.0, F64(edge))
    found.push(Label { text: annex.name.upper_ascii(), place, ink: :line, opacity: 0.8 })
  }

  for wall in nave.walls {
    outward = Spot(0.0, F64(wall.from.y.sign() * wall_thickness))
    place = Spot.of(wall.from.plus(wall.to)) / 2.0 + outward * 3.7
    found.push(Label { text: "POLISHED MARBLE", place, ink: :white })
  }

  found
}

fn bay_lines(nave: Nave) -> List<Int> {
  first = row_x(0) - row_spacing / 2
  List.filled_by((nave.chancel_x() - first) / bay + 1, i => first + i * bay)
}

fn shell(pen: Pen, nave: Nave) {
  half = nave.half_width() + wall_thickness
  outer = outline(pen, nave, margin: wall_thickness)
  outer.solid(:white, opacity: 0.9, width: 1.5)
  outer.within(() => {
    for x in -2 * half..nave.chancel_x() + half by 20 {
      pen.line(x, half, x + 2 * half, -half).stroke(:line, opacity: 0.5)
    }
  })

  outline(pen, nave).solid(:white, opacity: 0.9, width: 1.5)
}

fn buttresses(pen: Pen, nave: Nave) {
  half = nave.half_width()
  for x in bay_lines(nave) {
    pen.box(x - 20, -half - 85, 40, 2 * half + 170).solid(:line, opacity: 0.8)
  }

  chancel = Spot(F64(nave.chancel_x()), 0.0)
  for i in -2..=2 {
    (angle, y) = if nave.east_end == :apse { (F64(i) * pi / 6.0, 0) } else { (0.0, i * half / 2) }
    pen.at(chancel, angle, () => pen.box(half, y - 20, 85, 40).solid(:line, opacity: 0.8))
  }
}

// A pair of piers, with the ribs and the windows of the bay to their west.
fn vault(pen: Pen, nave: Nave, x: Int) {
  for side in [-1, 1] {
    y = side * (nave.half_width() - side_aisle_width / 2)
    if x > bay {
      pen.line(x, y, x - bay, -y).stroke(:line, opacity: 0.13, dashes: [5.0, 5.0])
      window_y = side * (nave.half_width() + wall_thickness / 2)
      pen.box(x - bay / 2 - 55, window_y - 15, 110, 30).solid(:line, opacity: 0.8, width: 1.0)
      pen.line(x - bay / 2 - 55, window_y, x - bay / 2 + 55, window_y).stroke(:line, opacity: 0.8)
    }

    pier = Spot(F64(x), F64(y))
    for i in 0..4 {
      pen.circle(pier + Spot.polar(F64(i) * pi / 2.0, 17.0), 8.0)
        .solid(:line, opacity: 0.5, width: 1.0)
    }

    pen.at(pier, pi / 4.0, () => pen.box(-13, -13, 26, 26).solid(:line, opacity: 0.5, width: 1.0))
  }
}

fn marble(pen: Pen, wall: Wall) {
  (from, to) = (Spot.of(wall.from), Spot.of(wall.to))
  outward = Spot(0.0, F64(wall.from.y.sign() * wall_thickness))
  pen.path([from, to, to + outward, from + outward]).fill(:white, opacity: 0.92)
}

fn outbuilding(pen: Pen, annex: Annex) {
  floor = annex.floor
  pen.rect(floor).solid(:line, opacity: 0.9)
  pen.rect(floor, inset: 12).stroke(:line, opacity: 0.5)
}

fn west_door(pen: Pen) {
  pen.box(-wall_thickness - 4, -85, wall_thickness + 8, 170).fill(:floor)
  for side in [-1.0, 1.0] {
    hinge = Spot(-F64(wall_thickness), side * 85.0)
    pen.path([Spot(0.0, hinge.y), hinge - Spot(85.0, 0.0)]).stroke(:white, opacity: 0.9, width: 1.5)
    from = if side < 0.0 { pi / 2.0 } else { pi }
    pen.arc(hinge, 85.0, from, from + pi / 2.0).stroke(:line, opacity: 0.6, dashes: [3.0, 3.0])
  }
}
