// The things that make the covering sounds, and the warnings that they give.
import browser
import math { pi, tau }
import ../rules/geometry { Point }
import ../rules/noises { Cue, Noise, warning_ms, warnings_at }
import ../rules/walk { Walk }
import ./pen { Hand, Ink, Pen }
import ./viewport { Spot }

const dial_radius = 58.0
const margin_y = 750.0

pub fn draw(pen: Pen, walk: Walk) {
  warnings = warnings_at(walk.nave.cues, walk.now)
  for (noise, place) in Set.of(walk.nave.cues.map(cue => (cue.noise, cue.place))) {
    unrest =
      warnings.first_where(cue => cue.place == place).map(cue => ripeness(cue, walk.now)) else 0.0
    wobble = (F64(walk.now) / 55.0).sin() * unrest * 0.25
    upright = if pen.viewport.is_turned { tau / 4.0 } else { 0.0 }
    pen.at(Spot.of(place), upright + wobble, () => emblem(pen, noise))
  }

  for cue in warnings { warning(pen, cue, walk.now) }
  for cue in walk.nave.cues {
    if cue.at <= walk.now < cue.at + cue.noise.length { outburst(pen, cue, walk.now) }
  }
}

// This goes from 0 as a warning begins to 1 as its sound does.
fn ripeness(cue: Cue, now: Int) -> F64 { 1.0 - F64(cue.at - now) / F64(warning_ms) }

fn warning(pen: Pen, cue: Cue, now: Int) {
  center = Spot.of(cue.place)
  dial = pen.circle(center, dial_radius)
  dial.fill(:green, opacity: 0.16)
  dial.stroke(:green, opacity: 0.45, width: 4.0)
  pen.arc(center, dial_radius, -pi / 2.0, tau * ripeness(cue, now) - pi / 2.0)
    .stroke(:green, width: 4.0)
  caption(pen, cue.noise.omen, cue.place, :green, :script)
}

fn outburst(pen: Pen, cue: Cue, now: Int) {
  opacity = min(F64(cue.at + cue.noise.length - now) / 400.0, 1.0)
  caption(pen, cue.noise.outburst, cue.place, :white, :shout, opacity: opacity)
}

// A caption goes on the side that's away from the aisle, or in the margin of a turned plan.
fn caption(pen: Pen, text: Str, source: Point, ink: Ink, hand: Hand, opacity: F64 = 1.0) {
  side = if source.y < 0 { -1.0 } else { 1.0 }
  place = if pen.viewport.is_turned {
    Spot(F64(source.x), side * margin_y)
  } else {
    Spot.of(source)
  }

  drop = (dial_radius * pen.viewport.scale + 14.0) * side
  pen.letter(text, place, ink, hand: hand, opacity: opacity, drop: drop)
}

fn emblem(pen: Pen, noise: Noise) {
  match noise {
    :bell => bell(pen)
    :organ => for pipe in -3..=3 {
      height = 70 - 12 * pipe.abs()
      pen.box(pipe * 12 - 5, 30 - height, 10, height).solid(:green, width: 1.0)
    }
    :hymnbook => for west in [-22, 0] { pen.box(west, -14, 22, 30).solid(:green) }
    :door => pen.oval(0.0, 0.0, 14.0, 14.0).stroke(:green, width: 2.5)
    :cough | :sneeze | :baby | :stomach => pen.oval(0.0, 0.0, 8.0, 8.0).fill(:green)
  }
}

fn bell(pen: Pen) {
  pen.oval(0.0, 30.0, 8.0, 8.0).fill(:green)
  context = pen.arc(Spot(0.0, -12.0), 22.0, pi, tau).context
  context.quadratic_curve_to(22, 16, 36, 26)
  context.line_to(-36, 26)
  context.quadratic_curve_to(-22, 16, -22, -12)
  pen.solid(:green, width: 1.5)
}
