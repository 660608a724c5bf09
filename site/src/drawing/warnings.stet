// The things that make the covering sounds, and the warnings that they give.
import browser
import math { pi, tau }
import ../rules/noises { Cue, Noise, warning_ms, warnings_at }
import ../rules/walk { Walk }
import ./dial
import ./layout { Layout }
import ./pen { Pen }
import ./viewport { Spot }

pub fn draw(pen: Pen, walk: Walk, places: Layout) {
  warned = warnings_at(walk.nave.cues, walk.now)
  for source in walk.nave.sources() {
    unrest =
      warned.first_where(cue => cue.source() == source).map(cue => ripeness(cue, walk.now)) else 0.0
    wobble = (F64(walk.now) / 55.0).sin() * unrest * 0.25
    pen.at(Spot.of(source.place), upright(pen) + wobble, () => emblem(pen, source.noise))
  }

  for cue in warned { warning(pen, cue, walk, places) }
  for cue in walk.nave.cues {
    if cue.at <= walk.now < cue.at + cue.noise.length {
      outburst(pen, cue, walk, places.caption_of(cue.source(), pen.viewport))
    }
  }

  // The leaders come last, so that none goes under another caption and seems to end there.
  for cue in warned { leader(pen, cue, places) }
}

fn upright(pen: Pen) -> F64 {
  if pen.viewport.is_turned { tau / 4.0 } else { 0.0 }
}

// This goes from 0 as a warning begins to 1 as its sound does.
fn ripeness(cue: Cue, now: Int) -> F64 { 1.0 - F64(cue.at - now) / F64(warning_ms) }

fn warning(pen: Pen, cue: Cue, walk: Walk, places: Layout) {
  pen.letter(
    cue.noise.warning,
    places.caption_of(cue.source(), pen.viewport),
    :orange,
    hand: :script,
  )
  dial_face(pen, Spot.of(cue.place), dial.radius_cm, ripeness(cue, walk.now))
  if places.stand_in_for(cue.source(), pen.viewport) is some(place) {
    stand_in(pen, cue, place)
    dial_face(pen, place, pen.pixels(dial.stand_in_radius_pixels), ripeness(cue, walk.now))
  }
}

fn leader(pen: Pen, cue: Cue, places: Layout) {
  line = places.leader_of(cue.source(), pen.size_of(cue.noise.warning, :script), pen.viewport)
  (from, to) = (pen.viewport.to_plan(line.from), pen.viewport.to_plan(line.to))
  pen.path([from, to]).stroke(:orange, width: 2.0)
  pen.circle(to, pen.pixels(2.5)).fill(:orange)
}

fn dial_face(pen: Pen, center: Spot, radius: F64, share: F64) {
  face = pen.circle(center, radius)
  face.fill(:orange, opacity: 0.16)
  face.stroke(:orange, opacity: 0.45, width: 4.0)
  pen.arc(center, radius, -pi / 2.0, tau * share - pi / 2.0).stroke(:orange, width: 4.0)
}

// An arrow toward the source shows that the sound won't start from here.
fn stand_in(pen: Pen, cue: Cue, place: Spot) {
  radius = pen.pixels(dial.stand_in_radius_pixels)
  pen.at(place, (Spot.of(cue.place) - place).angle(), () => {
    pen.path([Spot(1.25, -0.5), Spot(1.75, 0.0), Spot(1.25, 0.5)].map(it => it * radius))
      .fill(:orange)
  })

  pen.at(place, upright(pen), () => {
    pen.context.scale(radius / dial.radius_cm, radius / dial.radius_cm)
    emblem(pen, cue.noise)
  })
}

fn outburst(pen: Pen, cue: Cue, walk: Walk, caption: Spot) {
  opacity = min(F64(cue.at + cue.noise.length - walk.now) / 400.0, 1.0)
  pen.letter(cue.noise.outburst, caption, :white, hand: :shout, opacity: opacity)
}

fn emblem(pen: Pen, noise: Noise) {
  match noise {
    :bell => bell(pen)
    :organ => for pipe in -3..=3 {
      height = 70 - 12 * pipe.abs()
      pen.box(pipe * 12 - 5, 30 - height, 10, height).solid(:orange, width: 1.0)
    }
    :hymnbook => for west in [-22, 0] { pen.box(west, -14, 22, 30).solid(:orange) }
    :door => pen.oval(0.0, 0.0, 14.0, 14.0).stroke(:orange, width: 2.5)
    :cough | :sneeze | :baby | :stomach => pen.oval(0.0, 0.0, 8.0, 8.0).fill(:orange)
  }
}

fn bell(pen: Pen) {
  pen.oval(0.0, 30.0, 8.0, 8.0).fill(:orange)
  context = pen.arc(Spot(0.0, -12.0), 22.0, pi, tau).context
  context.quadratic_curve_to(22, 16, 36, 26)
  context.line_to(-36, 26)
  context.quadratic_curve_to(-22, 16, -22, -12)
  pen.solid(:orange, width: 1.5)
}
