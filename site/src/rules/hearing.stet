// Who a squeak reaches, and whether they notice it.
import ./geometry { Point, distance }
import ./noises { Cover }
import ./seating { Listener, Seating }
import ./sound { Ms, Ring, Wave }

pub const min_stride = 35
pub const max_stride = 150

pub type Stride = Int where min_stride <= it <= max_stride

// Once a squeak has faded to this, only an aunt can hear it.
pub const faint = 300

// A squeak is over in an instant, so its ring is a single centimeter wide.
pub fn squeak(foot: Point, stride: Stride, now: Ms) -> Wave {
  claim result.center == foot and result.start == now and result.off is none
  claim result.length == sound.ms_per_cm

  Wave { center: foot, start: now, length: sound.ms_per_cm, reach: faint + 110 + 2 * stride }
}

pub proof fn longer_strides_squeak_farther(foot: Point, short: Stride, long: Stride, now: Ms) {
  claim if short < long {
    squeak(foot, short, now).reach < squeak(foot, long, now).reach
  }
}

// A squeak, or one of its echoes, at the moment when it gets to someone who could hear it.
pub data Arrival { listener: Listener, wave: Wave, at: Ms, loudness: Int, is_noticed: Bool }

pub fn can_hear(listener: Listener, wave: Wave) -> Bool {
  // Only an aunt hears the last three meters.
  spec loudness = wave.loudness_at(listener.ear)
  claim result == (loudness > 300 or (loudness > 0 and listener.role is :aunt(_)))

  wave.loudness_at(listener.ear) > if listener.role is :aunt(_) { 0 } else { faint }
}

pub type Line = solid | dotted

// How a squeak's ring is drawn. It isn't, once it's too faint for anyone in the nave.
pub fn line_of(ring: Ring, congregation: Seating) -> Line? {
  claim if result == :dotted {
    any listener in congregation.listeners { listener.role is :aunt(_) }
  }

  if ring.reach - ring.inner > faint { return :solid }
  if congregation.has_aunt() { :dotted } else { none }
}

// As a squeak's ring passes over someone, they hear it if it's solid, or if it's dotted and they're
// an aunt, and never otherwise.
pub proof fn lines_show_who_hears(wave: Wave, now: Ms, listener: Listener, congregation: Seating) {
  require wave.length == sound.ms_per_cm and congregation.listeners.has(listener)
  claim if wave.ring_at(now) is some(ring) and ring.has(listener.ear) {
    line = line_of(ring, congregation)
    can_hear(listener, wave) == (line == :solid or (line == :dotted and listener.role is :aunt(_)))
  }

  sound.rings_show_what_is_heard(wave, listener.ear, now)
}

pub fn is_drowned(covers: [Cover], ear: Point, loudness: Int, now: Ms) -> Bool {
  covers.any(
    cover => cover.wave.is_washing_over(ear, now) and cover.wave.loudness_at(ear) > loudness
  )
}

// What the player can see: the ear is inside the ring that's drawn for this wave.
pub spec fn is_under_ring(wave: Wave, ear: Point, now: Ms) -> Bool {
  wave.ring_at(now) is some(ring) and ring.has(ear)
}

// The verdict is the one that the rings show. The squeak's ring is on the ear, and it's noticed
// unless the ring of something louder is there too.
pub spec fn is_as_shown(arrival: Arrival, covers: [Cover]) -> Bool {
  ear = arrival.listener.ear
  is_hidden = any cover in covers {
    is_under_ring(cover.wave, ear, arrival.at)
      and cover.wave.loudness_at(ear) > arrival.wave.loudness_at(ear)
  }

  is_under_ring(arrival.wave, ear, arrival.at)
    and arrival.at == arrival.wave.start + distance(arrival.wave.center, ear) * sound.ms_per_cm
    and arrival.loudness == arrival.wave.loudness_at(ear)
    and arrival.is_noticed == not is_hidden
}

fn arrive(wave: Wave, listener: Listener, covers: [Cover]) -> Arrival {
  proved require can_hear(listener, wave)
  claim result.listener == listener and result.wave == wave
  claim is_as_shown(result, covers)

  at = wave.arrival_at(listener.ear)
  loudness = wave.loudness_at(listener.ear)

  // The code asks what's heard and the claim asks what's drawn, so these steps join the two.
  proof sound.rings_show_what_is_heard(wave, listener.ear, at)
  prove every cover in covers {
    cover.wave.is_washing_over(listener.ear, at) == is_under_ring(cover.wave, listener.ear, at)
  } by {
    sound.rings_show_what_is_heard(cover.wave, listener.ear, at)
  }

  is_noticed = not is_drowned(covers, listener.ear, loudness, at)
  Arrival { listener, wave, at, loudness, is_noticed }
}

spec fn has_verdict(found: [Arrival], wave: Wave, listener: Listener) -> Bool {
  any arrival in found { arrival.wave == wave and arrival.listener == listener }
}

pub spec fn overlooks_nobody(found: [Arrival], wave: Wave, listeners: [Listener]) -> Bool {
  every listener in listeners {
    if can_hear(listener, wave) { has_verdict(found, wave, listener) }
  }
}

// `waves` are a squeak and its echoes.
pub fn arrivals(waves: [Wave], listeners: [Listener], covers: [Cover]) -> List<Arrival> {
  claim every arrival in result {
    can_hear(arrival.listener, arrival.wave) and is_as_shown(arrival, covers)
  }

  claim every arrival in result { waves.has(arrival.wave) and listeners.has(arrival.listener) }
  claim every wave in waves { overlooks_nobody(result, wave, listeners) }

  var found = List<Arrival>()
  for i, wave in waves {
    // Verdicts are only ever added, so those for earlier waves and listeners stay.
    invariant every done in waves[..i] { overlooks_nobody(found, done, listeners) }

    for j, listener in listeners {
      invariant every done in waves[..i] { overlooks_nobody(found, done, listeners) }

      // This wave has been judged at each ear so far.
      invariant overlooks_nobody(found, wave, listeners[..j])

      if can_hear(listener, wave) { found.push(arrive(wave, listener, covers)) }
    }
  }

  found
}
