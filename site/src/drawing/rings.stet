// The sounds in the air. Every shape here is a `Ring` from the rules, and no radius is worked out
// afresh.
import browser
import math { tau }
import ../rules/hearing { Line, faint, line_of }
import ../rules/nave { Nave }
import ../rules/sound { Ring }
import ../rules/walk { Walk }
import ./masonry
import ./pen { Ink, Pen }
import ./viewport { Spot }

const ripple_spacing = 50

pub fn draw(pen: Pen, walk: Walk) {
  for cover in walk.covers {
    ring = cover.wave.ring_at(walk.now) else continue
    within_its_floor(pen, walk.nave, ring, () => band(pen, ring))
  }

  for step in walk.steps {
    for wave in step.waves {
      ring = wave.ring_at(walk.now) else continue
      line = line_of(ring, walk.nave.seating) else continue
      within_its_floor(pen, walk.nave, ring, () => squeak(pen, ring, line))
    }
  }
}

// An echo is kept to the fan that its wall throws. Any other sound has the whole nave, and the
// tower or the loft that it comes from.
fn within_its_floor(pen: Pen, nave: Nave, ring: Ring, paint: fn()) {
  floor = masonry.outline(pen, nave)
  if ring.off is some(wall) {
    (image, from, to) = (Spot.of(ring.center), Spot.of(wall.from), Spot.of(wall.to))
    fan = [from, to, to + (to - image) * 50.0, from + (from - image) * 50.0]
    floor.within(() => pen.path(fan).within(paint))
    return
  }

  for annex in nave.annexes {
    room = annex.floor
    if room.has(ring.center) {
      pen.context.rect(room.west, room.north, room.east - room.west, room.south - room.north)
    }
  }

  floor.within(paint)
}

// A band is brighter where it's louder, but never so dim that it can't be seen.
fn brightness(loudness: Int) -> F64 { 0.035 + 0.3 * min(F64(loudness) / 2200.0, 1.0) }

fn band(pen: Pen, ring: Ring) {
  center = Spot.of(ring.center)
  wash = pen.context.create_radial_gradient(
    center.x, center.y, ring.inner, center.x, center.y, ring.outer,
  )
  wash.add_color_stop(0, Ink.mist.color(brightness(ring.reach - ring.inner)))
  wash.add_color_stop(1, Ink.mist.color(brightness(ring.reach - ring.outer)))

  context = pen.circle(center, F64(ring.outer)).context
  context.arc(center.x, center.y, ring.inner, tau, 0, counterclockwise: true)
  context.fill_style = wash
  context.fill()

  for radius in Int(ring.inner)..ring.outer by ripple_spacing {
    pen.circle(center, F64(radius)).stroke(:white, opacity: brightness(ring.reach - radius) * 0.8)
  }

  front = brightness(ring.reach - ring.outer) * 2.4
  pen.circle(center, F64(ring.outer)).stroke(:white, opacity: front)
}

// The dark edge keeps a squeak in sight while it's inside a band.
fn squeak(pen: Pen, ring: Ring, line: Line) {
  loudness = ring.reach - ring.inner
  circle = pen.circle(Spot.of(ring.center), F64(ring.outer))
  if line == :solid {
    width = 1.6 + F64(loudness - faint) / 160.0
    circle.stroke(:floor, opacity: 0.7, width: width + 3.0)
    circle.stroke(:white, width: width)
  } else {
    opacity = 0.45 + 0.55 * F64(loudness) / F64(faint)
    circle.stroke(:white, opacity: opacity, width: 1.8, dashes: [2.0, 5.0])
  }
}
