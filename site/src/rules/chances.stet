// When a stride could land without anyone noticing it or its echoes.
import ./geometry { Point, distance }
import ./hearing { Arrival, Stride }
import ./nave { Nave }
import ./noises { Cover }
import ./walk { Walk, stretch_ms_per_cm }

// `until` is the first moment that isn't in it.
pub data Span { from: Int, until: Int }

// The chances of the walk's next step, if it's to `place`, once the leg has stretched to `reach`.
pub fn ahead(walk: Walk, place: Point, reach: Stride) -> List<Span> {
  stride = Stride.of(distance(walk.foot(), place)) else panic("no leg makes that stride")
  soonest = walk.lifting_time() + reach * stretch_ms_per_cm
  of_stride(place, stride, soonest, walk.nave, walk.covers)
}

pub fn of_stride(
  to: Point,
  stride: Stride,
  soonest: Int,
  nave: Nave,
  covers: [Cover],
) -> List<Span> {
  if soonest >= nave.vows_at { return [] }
  var chances: List<Span> = [Span { from: soonest, until: nave.vows_at }]
  waves = hearing.squeak(to, stride, 0).with_echoes(nave.walls)
  for arrival in hearing.arrivals(waves, nave.seating.listeners, []) {
    chances = overlaps(chances, chances_against(arrival, covers))
  }

  chances
}

// When a step could be taken without this listener noticing. `arrival` is from a step at time 0.
fn chances_against(arrival: Arrival, covers: [Cover]) -> List<Span> {
  var spans = List<Span>()
  for cover in covers {
    if cover.wave.loudness_at(arrival.listener.ear) <= arrival.loudness { continue }
    from = Int(cover.wave.arrival_at(arrival.listener.ear)) - arrival.at
    spans.push(Span { from, until: from + cover.wave.length })
  }

  joined(spans)
}

fn joined(spans: [Span]) -> List<Span> {
  var whole = List<Span>()
  for span in spans.sorted_by(span => span.from) {
    if edit whole.last() is some(last) and span.from <= last.until {
      last.until = max(last.until, span.until)
    } else {
      whole.push(span)
    }
  }

  whole
}

pub fn overlaps(these: [Span], those: [Span]) -> List<Span> {
  these
    .flat_map(a => those.map(b => Span { from: max(a.from, b.from), until: min(a.until, b.until) }))
    .filter(span => span.from < span.until)
}
