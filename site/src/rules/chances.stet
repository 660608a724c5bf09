// When a stride could land without anyone noticing it or its echoes.
import ./geometry { Point, distance }
import ./hearing { Arrival, Stride }
import ./nave { Nave }
import ./noises { Cover }
import ./seating { Listener }
import ./sound { Wave }
import ./step { Step, is_judged_fairly, squeaks_and_echoes, stretch_ms_per_cm }
import ./walk { Walk }

// `until` is the first moment that isn't in it.
pub data Span { from: Int, until: Int }

pub spec fn is_within(spans: [Span], at: Int) -> Bool {
  any span in spans { span.from <= at < span.until }
}

// No span is empty, or is only a piece of a longer stretch.
spec fn are_whole(spans: [Span]) -> Bool {
  every span in spans {
    span.from < span.until
      and not is_within(spans, span.from - 1)
      and not is_within(spans, span.until)
  }
}

// A step that lands in a chance is never noticed, and one that lands outside them always is. Every
// step of every walk is one that this is about, by the claims on Walk.
pub proof fn chances_are_the_silent_moments(walk: Walk, step: Step, reach: Stride) {
  require step.from == walk.foot()
  require squeaks_and_echoes(step, walk.nave) and is_judged_fairly(step, walk.nave, walk.covers)

  spec is_in_time = walk.lifting_time() + reach * 4 <= step.at < walk.nave.vows_at
  claim if ahead(walk, step.to, reach) returns found {
    is_within(found, step.at)
      == (is_in_time and every arrival in step.arrivals { not arrival.is_noticed })
  }

  // Chances are worked out from a squeak at 0 s, and the step's is that one, made later.
  if Stride.of(distance(step.from, step.to)) is some(stride) {
    (listeners, squeak) = (walk.nave.seating.listeners, hearing.squeak(step.to, stride, 0))
    waves = squeak.with_echoes(walk.nave.walls)
    a_later_squeak_is_the_same(step.waves, waves, listeners, walk.covers, step.at)
    verdicts_go_by_the_covers(step, walk.nave, walk.covers)
  }
}

spec fn is_delayed(later: Wave, wave: Wave, delay: Int) -> Bool {
  (later.center, later.reach, later.off) == (wave.center, wave.reach, wave.off)
    and later.start == wave.start + delay
}

proof fn a_later_squeak_is_the_same(
  later: [Wave],
  waves: [Wave],
  listeners: [Listener],
  covers: [Cover],
  delay: Int,
) {
  require later.size == waves.size
  require every i in 0..waves.size { is_delayed(later[i], waves[i], delay) }
  claim gets_by(later, listeners, covers, 0) == gets_by(waves, listeners, covers, delay)
}

proof fn verdicts_go_by_the_covers(step: Step, nave: Nave, covers: [Cover]) {
  require is_judged_fairly(step, nave, covers)
  claim gets_by(step.waves, nave.seating.listeners, covers, 0)
    == every arrival in step.arrivals { not arrival.is_noticed }

  prove every arrival in step.arrivals {
    arrival.is_noticed == not is_covered(arrival.wave, arrival.listener.ear, covers, 0)
  } by {
    a_verdict_goes_by_the_covers(arrival, covers)
  }
}

proof fn a_verdict_goes_by_the_covers(arrival: Arrival, covers: [Cover]) {
  require hearing.is_as_shown(arrival, covers)
  claim arrival.is_noticed == not is_covered(arrival.wave, arrival.listener.ear, covers, 0)

  ear = arrival.listener.ear
  prove every cover in covers {
    from = cover.wave.start + distance(cover.wave.center, ear) * 4
    hearing.is_under_ring(cover.wave, ear, arrival.at)
      == (cover.wave.loudness_at(ear) > 0 and from <= arrival.at < from + cover.wave.length)
  } by {
    sound.rings_show_what_is_heard(cover.wave, ear, arrival.at)
  }
}

// The chances of the walk's next step, if it's to `place`, once the leg has stretched to `reach`.
pub fn ahead(walk: Walk, place: Point, reach: Stride) -> List<Span> {
  claim are_whole(result)

  stride = Stride.of(distance(walk.foot(), place)) else panic("no leg makes that stride")
  soonest = walk.lifting_time() + reach * stretch_ms_per_cm
  of_stride(place, stride, soonest, walk.nave, walk.covers)
}

// Something louder is on the ear when this wave gets there, if it's made `delay` later.
spec fn is_covered(wave: Wave, ear: Point, covers: [Cover], delay: Int) -> Bool {
  at = wave.start + delay + distance(wave.center, ear) * 4
  any cover in covers {
    from = cover.wave.start + distance(cover.wave.center, ear) * 4
    cover.wave.loudness_at(ear) > wave.loudness_at(ear) and from <= at < from + cover.wave.length
  }
}

spec fn gets_by(waves: [Wave], listeners: [Listener], covers: [Cover], delay: Int) -> Bool {
  every wave in waves {
    every listener in listeners {
      if hearing.can_hear(listener, wave) { is_covered(wave, listener.ear, covers, delay) }
    }
  }
}

pub fn of_stride(
  to: Point,
  stride: Stride,
  soonest: Int,
  nave: Nave,
  covers: [Cover],
) -> List<Span> {
  waves = hearing.squeak(to, stride, 0).with_echoes(nave.walls)
  of_waves(waves, nave.seating.listeners, covers, Span { from: soonest, until: nave.vows_at })
}

fn of_waves(waves: [Wave], listeners: [Listener], covers: [Cover], time: Span) -> List<Span> {
  claim are_whole(result)
  claim every at: Int {
    is_within(result, at)
      == (time.from <= at < time.until and gets_by(waves, listeners, covers, at))
  }

  if time.from >= time.until { return [] }
  var chances: List<Span> = [time]
  heard = hearing.arrivals(waves, listeners, [])
  for i, arrival in heard {
    invariant every at: Int {
      is_within(chances, at)
        == (time.from <= at < time.until
          and every done in heard[..i] { is_covered(done.wave, done.listener.ear, covers, at) })
    }

    chances = overlaps(chances, against(arrival.wave, arrival.listener.ear, covers))
  }

  chances
}

// How much later this wave could be made, for something louder to be on the ear when it gets there.
fn against(wave: Wave, ear: Point, covers: [Cover]) -> List<Span> {
  claim are_whole(result)
  claim every at: Int { is_within(result, at) == is_covered(wave, ear, covers, at) }

  (loudness, arrival) = (wave.loudness_at(ear), wave.arrival_at(ear))
  var spans = List<Span>()
  for i, cover in covers {
    invariant every at: Int {
      is_within(spans, at) == is_covered(wave, ear, covers[..i], at)
    }

    if cover.wave.loudness_at(ear) <= loudness { continue }
    from = Int(cover.wave.arrival_at(ear)) - arrival
    spans.push(Span { from, until: from + cover.wave.length })
  }

  joined(spans)
}

fn joined(spans: [Span]) -> List<Span> {
  proved require every span in spans { span.from < span.until }
  claim are_whole(result)
  claim every at: Int { is_within(result, at) == is_within(spans, at) }

  var whole = List<Span>()
  sorted = spans.sorted_by(span => span.from)
  for i, span in sorted {
    // The stretches so far are in order with gaps between, so only the last can meet the next span.
    invariant every at: Int { is_within(whole, at) == is_within(sorted[..i], at) }
    invariant every b in 0..whole.size {
      every a in 0..b { whole[a].until < whole[b].from }
    }

    invariant every done in whole {
      every j in i..sorted.size { done.from <= sorted[j].from }
    }

    if edit whole.last() is some(last) and span.from <= last.until {
      last.until = max(last.until, span.until)
    } else {
      whole.push(span)
    }
  }

  whole
}

pub fn overlaps(these: [Span], those: [Span]) -> List<Span> {
  claim every at: Int {
    is_within(result, at) == (is_within(these, at) and is_within(those, at))
  }

  claim if are_whole(these) and are_whole(those) { are_whole(result) }

  these
    .flat_map(a => those.map(b => Span { from: max(a.from, b.from), until: min(a.until, b.until) }))
    .filter(span => span.from < span.until)
}
