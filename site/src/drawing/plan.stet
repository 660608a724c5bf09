// Everything on a sheet that never moves.
import math { pi }
import ../rules/nave { Nave, Obstacle, entrance }
import ../rules/seating { Pew, row_x }
import ../rules/units { meters }
import ./masonry
import ./pen { Label, Pen }
import ./viewport { Spot, Viewport }

const puddle_center = Spot(-190.0, 10.0)

pub fn draw(pen: Pen, nave: Nave) {
  if not pen.viewport.is_turned { dimension(pen, nave) }
  compass(pen, nave)
  masonry.draw(pen, nave)
  puddle(pen)
  chancel(pen, nave)
  aisle(pen, nave)
  for pew in nave.seating.pews { bench(pen, pew) }
  for obstacle in nave.obstacles { hazard(pen, obstacle) }
  your_seat(pen, nave)
  for label in labels(pen.viewport, nave) { pen.label(label) }
}

pub fn labels(fit: Viewport, nave: Nave) -> List<Label> {
  beside = if fit.is_turned { Spot(70.0, -70.0) } else { Spot(54.0 / fit.scale, 0.0) }
  var found: List<Label> = [
    Label { text: "YOUR SEAT", place: Spot.of(nave.seat()) + beside, ink: :yellow },
    Label { text: "PUDDLE", place: puddle_center, ink: :line, opacity: 0.8 },
    Label { text: "N", place: compass_center(nave) + Spot(0.0, -72.0), ink: :line },
  ]

  for pew in nave.seating.pews.filter(pew => pew.north > 0) {
    place = Spot(F64(row_x(pew.row)), F64(pew.south + 24))
    found.push(Label { text: "{pew.row}", place, ink: :line, opacity: 0.6 })
  }

  if fit.is_turned { return found }
  text = "{meters(nave.goal().west - entrance.x)}, NO CARPET"
  found.push(Label { text, place: Spot(700.0, F64(dimension_y(nave))), ink: :line, drop: 9.0 })
  found + masonry.labels(nave)
}

fn aisle(pen: Pen, nave: Nave) {
  floor = nave.aisle()
  pen.rect(floor).stroke(:line, opacity: 0.35)
  pen.rect(floor).within(() => {
    for x in floor.west - 180..floor.east by 60 {
      pen.line(x, floor.north, x + 180, floor.south).stroke(:line, opacity: 0.1)
      pen.line(x, floor.south, x + 180, floor.north).stroke(:line, opacity: 0.1)
    }
  })
}

fn bench(pen: Pen, pew: Pew) {
  x = row_x(pew.row)
  pen.box(x - 32, pew.north, 58, pew.south - pew.north).solid(:line, opacity: 0.42, width: 1.0)
  pen.line(x - 22, pew.north, x - 22, pew.south).stroke(:line, opacity: 0.42)
}

fn your_seat(pen: Pen, nave: Nave) {
  goal = pen.rect(nave.goal())
  goal.fill(:yellow, opacity: 0.16)
  goal.stroke(:yellow, dashes: [5.0, 3.0])

  seat = Spot.of(nave.seat())
  pen.circle(seat, 21.0).stroke(:yellow, width: 1.5, dashes: [3.0, 3.0])
}

fn chancel(pen: Pen, nave: Nave) {
  x = nave.chancel_x()
  masonry.outline(pen, nave).within(() => {
    for step in 0..3 {
      pen.circle(Spot(F64(x + 900), 0.0), F64(860 + 22 * step)).stroke(:line, opacity: 0.35)
    }
  })

  pen.box(x + 245, -75, 55, 150).solid(:line, opacity: 0.8)
  pen.line(x + 255, 0, x + 290, 0).stroke(:line)
  pen.line(x + 279, -12, x + 279, 12).stroke(:line)
}

fn hazard(pen: Pen, obstacle: Obstacle) {
  floor = obstacle.floor
  pen.rect(floor).solid(:line)
  middle = Spot(F64(floor.west + floor.east), F64(floor.north + floor.south)) / 2.0
  match obstacle.hazard {
    :grate => for y in floor.north + 12..floor.south by 12 {
      pen.line(floor.west + 10, y, floor.east - 10, y).stroke(:line, opacity: 0.8)
    }
    :tomb => pen.at(middle, 0.0, () => effigy(pen))
    :dog => pen.at(middle, 0.0, () => sleeping_dog(pen))
  }
}

fn effigy(pen: Pen) {
  robe = [
    Spot(-42.0, -24.0), Spot(84.0, -14.0), Spot(84.0, 14.0), Spot(-42.0, 24.0), Spot(-42.0, -24.0),
  ]
  pen.path(robe).stroke(:line, opacity: 0.7)
  pen.path([Spot(-60.0, -13.0), Spot(-92.0, 0.0), Spot(-60.0, 13.0)]).stroke(:line, opacity: 0.7)
  pen.oval(-54.0, 0.0, 13.0, 13.0).solid(:line, opacity: 0.7, width: 1.0)
  pen.line(-28, 0, 40, 0).stroke(:line, opacity: 0.7)
  pen.line(-10, -13, -10, 13).stroke(:line, opacity: 0.7)
}

fn sleeping_dog(pen: Pen) {
  pen.arc(Spot(-10.0, 4.0), 34.0, pi * 0.35, pi).stroke(:line, width: 2.0)
  pen.oval(-8.0, -2.0, 35.0, 26.0).solid(:line)
  pen.oval(38.0, 16.0, 11.0, 7.0).solid(:line)
  pen.oval(22.0, 12.0, 16.0, 14.0).solid(:line)
  pen.oval(14.0, 6.0, 6.0, 12.0).fill(:line)
}

// This is how your shoes got that way.
fn puddle(pen: Pen) {
  for size in [1.0, 0.65, 0.3] {
    pen.oval(puddle_center.x, puddle_center.y, 55.0 * size, 85.0 * size)
      .stroke(:line, opacity: 0.45)
  }
}

fn dimension_y(nave: Nave) -> Int { nave.half_width() + 160 }

fn dimension(pen: Pen, nave: Nave) {
  (from, to, y) = (Int(entrance.x), nave.goal().west, dimension_y(nave))
  pen.line(from, y, to, y).stroke(:line, opacity: 0.5)
  for x in [from, to] {
    pen.line(x, y - 50, x, y + 20).stroke(:line, opacity: 0.5)
    pen.line(x - 12, y + 12, x + 12, y - 12).stroke(:line, width: 1.5)
  }
}

fn compass_center(nave: Nave) -> Spot {
  area = viewport.extent(nave)
  Spot(F64(area.east - 90), F64(area.north + 105))
}

fn compass(pen: Pen, nave: Nave) {
  center = compass_center(nave)
  pen.circle(center, 40.0).stroke(:line, opacity: 0.6)
  needle = [Spot(0.0, -52.0), Spot(18.0, 28.0), Spot(0.0, 12.0), Spot(-18.0, 28.0)]
  pen.path(needle.map(corner => center + corner)).fill(:line, opacity: 0.8)
}
