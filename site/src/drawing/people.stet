// The congregation, from above. Every head that's drawn is a listener.
import math { pi, tau }
import ../rules/nave { Nave }
import ../rules/seating { Listener, Role }
import ../rules/walk { Walk }
import ./pen { Ink, Label, Pen }
import ./viewport { Spot, Viewport }

const stare_ms = 2800
const swivel_ms = 260

pub fn draw(pen: Pen, walk: Walk) {
  for listener in walk.nave.seating.listeners {
    place = Spot.of(listener.ear)
    facing = if listener.role == :vicar { pi } else { 0.0 }
    fidget = (F64(walk.now) / 1100.0 + place.x + place.y).sin() * 0.14
    ink = if listener.role is :aunt(_) { Ink.lilac } else { Ink.white }
    pen.at(place, facing, () => body(pen, listener.role, ink))
    if swivel(walk, listener, facing) is some(turn) {
      pen.at(place, facing + turn, () => {
        for y in [-7, 7] { pen.line(24, y, 115, y).stroke(:red, dashes: [3.0, 3.0]) }
        head(pen, listener.role, :red)
      })
    } else {
      pen.at(place, facing + fidget, () => head(pen, listener.role, ink))
    }
  }
}

// When anyone notices a squeak, their whole row turns to look at you, and then turns back.
fn swivel(walk: Walk, listener: Listener, facing: F64) -> F64? {
  var interest = 0
  for step in walk.steps {
    for arrival in step.arrivals {
      if not arrival.is_noticed or arrival.listener.row != listener.row { continue }
      age = Int(walk.now) - arrival.at
      interest = max(interest, min(age, stare_ms - age))
    }
  }

  if interest == 0 { return none }
  bearing = Spot.of(walk.foot().minus(listener.ear)).angle()
  shortest_turn = (bearing - facing + pi).floor_mod(tau) - pi
  shortest_turn * F64(min(interest, swivel_ms)) / F64(swivel_ms)
}

fn body(pen: Pen, role: Role, ink: Ink) {
  if role == :bride {
    pen.oval(-52.0, 0.0, 66.0, 30.0).solid(ink, opacity: 0.8)
    for y in [-16, 0, 16] { pen.line(-15, 0, -102, y).stroke(ink, opacity: 0.5) }
  }

  pen.oval(-5.0, 0.0, 15.0, 28.0).solid(ink, opacity: 0.8)
}

fn head(pen: Pen, role: Role, ink: Ink) {
  nose = if role is :aunt(_) { 38.0 } else { 27.0 }
  pen.path([Spot(8.0, -10.0), Spot(nose, 0.0), Spot(8.0, 10.0)]).fill(ink)
  if role is :aunt(_) {
    hat(pen, ink)
    return
  }

  for y in [-17.0, 17.0] { pen.oval(0.0, y, 4.5, 4.5).fill(ink) }
  pen.oval(0.0, 0.0, 16.0, 15.0).solid(ink, width: 1.4)
}

fn hat(pen: Pen, ink: Ink) {
  pen.oval(0.0, 0.0, 27.0, 27.0).solid(ink, width: 1.5)
  for petal in 0..6 {
    pen.circle(Spot.polar(F64(petal) * tau / 6.0, 11.0), 5.5).fill(ink)
  }

  pen.at(Spot(-24.0, 14.0), -0.6, () => pen.oval(0.0, 0.0, 24.0, 6.0).fill(ink, opacity: 0.8))
}

// An aunt's name is at the far end of her pew. On a turned plan it runs along the pew, so it needs
// the same room in pixels however small the plan is.
pub fn names(fit: Viewport, nave: Nave) -> List<Label> {
  y = F64(nave.half_width()) + if fit.is_turned { 20.0 / fit.scale } else { -28.0 }
  var found = List<Label>()
  for listener in nave.seating.listeners {
    :aunt(name) = listener.role else continue
    place = Spot(F64(listener.ear.x), y * F64(listener.ear.y.sign()))
    found.push(Label { text: name.upper_ascii(), place, ink: :lilac })
  }

  found
}
