// Your shoes, their wet trail, and the footprint that you're aiming.
import browser
import ../rules/geometry { Point, distance }
import ../rules/hearing { faint }
import ../rules/nave { entrance }
import ../rules/step { Step }
import ../rules/walk { Walk }
import ./masonry
import ./pen { Pen }
import ./viewport { Spot }

const complaint_ms = 700.0
const prints_from_puddle = [Point(-95, 14), Point(-15, -14), Point(65, 14)]

pub fn draw(pen: Pen, walk: Walk) {
  for i, place in prints_from_puddle { shoe(pen, place, 0.0, i + 1).fill(:line, opacity: 0.3) }

  var place = entrance, heading = 0.0
  for i, step in walk.steps {
    shoe(pen, place, heading, i).fill(:line, opacity: 0.4)
    place = step.to
    heading = heading_of(step.from, step.to)
  }

  planted = shoe(pen, place, heading, walk.steps.size)
  planted.stroke(:floor, width: 4.0)
  planted.fill(:yellow)
  if walk.steps.last() is some(step) {
    complain(pen, step, walk.now)
  } else if not pen.viewport.is_turned {
    pen.letter("YOU", Spot.of(entrance), :yellow, drop: -18.0)
  }
}

table complaint(stride: Int) -> Str {
  0..=59    => "eep"
  60..=99   => "squik"
  100..=134 => "squeeak"
  else      => "SKWEEERK"
}

fn complain(pen: Pen, step: Step, now: Int) {
  age = F64(now - step.at) / complaint_ms
  if age >= 1.0 { return }
  word = complaint(distance(step.from, step.to))
  pen.letter(
    word,
    Spot.of(step.to),
    :yellow,
    hand: :shout,
    opacity: 1.0 - age * age,
    drop: -20.0 - 10.0 * age,
  )
}

// `step` is the one that's being aimed. Its circles show how far its squeak would carry.
pub fn draw_aim(pen: Pen, walk: Walk, step: Step, is_ready: Bool) {
  opacity = if is_ready { 1.0 } else { 0.6 }
  center = Spot.of(step.to)
  reach = step.waves[0].reach
  masonry.outline(pen, walk.nave).within(() => {
    pen.circle(center, F64(reach - faint))
      .stroke(:yellow, opacity: opacity * 0.7, dashes: [9.0, 6.0])
    if walk.nave.seating.has_aunt() {
      pen.circle(center, F64(reach)).stroke(:lilac, opacity: opacity * 0.7, dashes: [9.0, 6.0])
    }
  })

  pen.path([Spot.of(step.from), center]).stroke(:yellow, opacity: opacity, dashes: [2.0, 3.0])
  outline = shoe(pen, step.to, heading_of(step.from, step.to), walk.steps.size + 1)
  if is_ready { outline.fill(:yellow, opacity: 0.45) }
  outline.stroke(:yellow, opacity: opacity, width: 1.5)

  drop = if pen.viewport.is_turned { -18.0 } else { 24.0 * pen.viewport.scale + 9.0 }
  pen.letter("{distance(step.from, step.to)} cm", center, :yellow, opacity: opacity, drop: drop)
}

fn heading_of(from: Point, to: Point) -> F64 { Spot.of(to.minus(from)).angle() }

// Traces a sole and a heel. Left and right shoes take turns.
fn shoe(pen: Pen, place: Point, heading: F64, count: Int) -> Pen {
  context = pen.context
  pen.at(Spot.of(place), heading, () => {
    context.scale(1, if count % 2 == 0 { 1 } else { -1 })
    context.begin_path()
    context.move_to(-8, -10)
    context.bezier_curve_to(14, -20, 34, -9, 33, 3)
    context.bezier_curve_to(32, 16, 6, 14, -8, 7)
    context.close_path()
    context.move_to(-14, -10)
    context.bezier_curve_to(-38, -14, -38, 13, -14, 9)
    context.close_path()
  })

  pen
}
