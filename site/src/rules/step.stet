// A step that has been taken, and what has to be true of it.
import ./geometry { Point, distance }
import ./hearing { Arrival, Stride }
import ./nave { Nave, entrance }
import ./noises { Cover }
import ./sound { Ms, Wave }

// After a step, the other foot can't be lifted for a moment. It then stretches out while it's held.
pub const recovery_ms = 450
pub const stretch_ms_per_cm = 4

pub data Step { from: Point, to: Point, at: Ms, waves: List<Wave>, arrivals: List<Arrival> }

// However many people notice a step, it's one mistake, and the first of them gets the credit.
pub fn Step.mistake(self) -> Arrival? {
  claim (result is none) == every arrival in @arrivals { not arrival.is_noticed }
  claim if result is some(first) { @arrivals.has(first) and is_first_to_notice(first, self) }

  @arrivals.filter(arrival => arrival.is_noticed).min_by(arrival => arrival.at)
}

spec fn is_first_to_notice(first: Arrival, step: Step) -> Bool {
  first.is_noticed and every other in step.arrivals {
    if other.is_noticed { first.at <= other.at }
  }
}

// The rest is what a Walk claims of its steps. It's kept apart from the code that takes them.

pub spec fn place_after(steps: [Step]) -> Point { steps.last()?.to else entrance }

pub spec fn ready_after(steps: [Step]) -> Int {
  if steps.last() is some(step) { step.at + recovery_ms } else { 0 }
}

// A step starts where the last one landed, ends on clear floor, and isn't taken before the foot has
// recovered and the leg has stretched that far.
pub spec fn follows_on(step: Step, earlier: [Step], nave: Nave) -> Bool {
  step.from == place_after(earlier)
    and nave.can_stand_on(step.to)
    and step.at >= ready_after(earlier) + distance(step.from, step.to) * stretch_ms_per_cm
}

// A step's waves are the squeak of that stride, from where it lands, and an echo off each wall.
pub spec fn squeaks_and_echoes(step: Step, nave: Nave) -> Bool {
  Stride.of(distance(step.from, step.to)) is some(stride)
    and sound.is_sound_and_echoes(step.waves, hearing.squeak(step.to, stride, step.at), nave.walls)
}

// Everyone in earshot of the squeak or its echoes has a verdict, and it's the one that the rings
// show.
pub spec fn is_judged_fairly(step: Step, nave: Nave, covers: [Cover]) -> Bool {
  is_complete = every wave in step.waves {
    hearing.overlooks_nobody(step.arrivals, wave, nave.seating.listeners)
  }

  is_sound = every arrival in step.arrivals {
    step.waves.has(arrival.wave)
      and nave.seating.listeners.has(arrival.listener)
      and hearing.can_hear(arrival.listener, arrival.wave)
      and hearing.is_as_shown(arrival, covers)
  }

  is_complete and is_sound
}
