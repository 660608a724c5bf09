// What each ending of a walk means. `Walk.judge` decides the ending, and is proved against this.
import ./hearing { Arrival }
import ./nave { Nave }
import ./step { Step, place_after }
import ./walk { Walk }

pub type Outcome = silent | noted | too_late | shown_out | objected

pub fn Outcome.is_success(self) -> Bool { self is :silent | :noted }

pub spec fn is_deserved(outcome: Outcome, steps: [Step], nave: Nave, now: Int) -> Bool {
  is_seated = nave.goal().has(place_after(steps))
  is_settled = is_seated and have_all_arrived(steps, now)
  match outcome {
    :silent => is_settled and is_unnoticed(steps)
    :noted =>
      is_settled and 1 <= mistakes_by(steps, now) <= 3 and not has_objected(steps, nave, now)
    :too_late => now >= nave.vows_at and not is_seated
    :shown_out => mistakes_by(steps, now) >= 4
    :objected => has_objected(steps, nave, now)
  }
}

spec fn have_all_arrived(steps: [Step], now: Int) -> Bool {
  every step in steps {
    every arrival in step.arrivals { arrival.at <= now }
  }
}

spec fn is_unnoticed(steps: [Step]) -> Bool {
  every step in steps {
    every arrival in step.arrivals { not arrival.is_noticed }
  }
}

pub spec fn mistakes_by(steps: [Step], now: Int) -> Int {
  steps.count(step => is_noticed_by(step, now))
}

spec fn is_noticed_by(step: Step, now: Int) -> Bool {
  any arrival in step.arrivals { arrival.is_noticed and arrival.at <= now }
}

// Someone has noticed a squeak during the hush.
pub spec fn has_objected(steps: [Step], nave: Nave, now: Int) -> Bool {
  any step in steps {
    any arrival in step.arrivals {
      arrival.is_noticed and arrival.at <= now and nave.is_hushed(arrival.at)
    }
  }
}

pub spec fn is_first_in_the_hush(first: Arrival, steps: [Step], nave: Nave) -> Bool {
  is_real = any step in steps { step.arrivals.has(first) }
  is_real and first.is_noticed and nave.is_hushed(first.at) and every step in steps {
    every other in step.arrivals {
      if other.is_noticed and nave.is_hushed(other.at) { first.at <= other.at }
    }
  }
}

// Whenever these steps have failed in any way, they've already failed in this one.
pub spec fn is_first_failure(outcome: Outcome, steps: [Step], nave: Nave) -> Bool {
  every moment: Int {
    every other: Outcome {
      latest = if wins_a_tie(other, outcome) { moment - 1 } else { moment }
      if not other.is_success() and is_deserved(other, steps, nave, moment) {
        is_deserved(outcome, steps, nave, latest)
      }
    }
  }
}

// In the same millisecond, an objection comes before being shown out, and that before being late.
spec fn wins_a_tie(outcome: Outcome, other: Outcome) -> Bool {
  (outcome, other) is (:objected, :shown_out | :too_late) | (:shown_out, :too_late)
}

// These follow from `is_deserved`, and would catch a slip in it.
pub proof fn nobody_is_wronged(walk: Walk) {
  claim if walk.outcome == :silent { walk.is_seated() and is_unnoticed(walk.steps) }

  // Nobody is blamed or thrown out unheard, or called late once they're in their seat.
  claim if is_unnoticed(walk.steps) { walk.mistakes().is_empty() }
  claim if is_unnoticed(walk.steps) {
    walk.outcome != :shown_out and walk.outcome != :objected and walk.outcome != :noted
  }

  claim if walk.outcome == :too_late { walk.now >= walk.nave.vows_at and not walk.is_seated() }
}

// Each walk's clock may have moved in any jumps and stopped anywhere, and either may be a tracing.
pub proof fn the_same_steps_earn_the_same_stamp(one: Walk, other: Walk) {
  require one.nave == other.nave and one.steps == other.steps
  claim if one.outcome is not none and other.outcome is not none { one.outcome == other.outcome }

  (some(a), some(b)) = (one.outcome, other.outcome) else return

  // A walk is only approved once every squeak has arrived, so it has no mistakes still to come.
  if a.is_success() {
    prove mistakes_by(one.steps, other.now) <= mistakes_by(one.steps, one.now)
  }

  if b.is_success() {
    prove mistakes_by(one.steps, one.now) <= mistakes_by(one.steps, other.now)
  }

  if wins_a_tie(a, b) { no_two_are_first(a, b, one.steps, one.nave, one.now) }
  if wins_a_tie(b, a) { no_two_are_first(b, a, one.steps, one.nave, other.now) }
}

// If they were, each would have come before the other, and so on back to before the service.
proof fn no_two_are_first(a: Outcome, b: Outcome, steps: [Step], nave: Nave, moment: Int) {
  require wins_a_tie(a, b) and is_first_failure(a, steps, nave) and is_first_failure(b, steps, nave)
  claim not is_deserved(a, steps, nave, moment)

  if moment >= 0 { no_two_are_first(a, b, steps, nave, moment - 1) }
}
