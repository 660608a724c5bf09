// One attempt at an aisle: the clock, the steps that have been taken, and how it ends.
import ./geometry { Point, distance }
import ./hearing { Arrival, Stride, max_stride, min_stride }
import ./nave { Nave, entrance }
import ./noises { Cover }
import ./sound { Ms, Wave }

// After a step, the other foot can't be lifted for a moment. It then stretches out while it's held.
pub const recovery_ms = 450
pub const stretch_ms_per_cm = 4
pub const notes_allowed = 3

pub type Outcome = silent | noted | too_late | shown_out | objected

pub fn Outcome.is_success(self) -> Bool { self is :silent | :noted }

pub data Step { from: Point, to: Point, at: Ms, waves: List<Wave>, arrivals: List<Arrival> }

// However many people notice a step, it's one mistake, and the first of them gets the credit.
pub fn Step.mistake(self) -> Arrival? {
  claim (result is none) == every arrival in @arrivals { not arrival.is_noticed }
  claim if result is some(first) { @arrivals.has(first) and is_first_to_notice(first, self) }

  @arrivals.filter(arrival => arrival.is_noticed).min_by(arrival => arrival.at)
}

spec fn is_first_to_notice(first: Arrival, step: Step) -> Bool {
  first.is_noticed and every other in step.arrivals {
    if other.is_noticed { first.at <= other.at }
  }
}

pub type Walk {
  pub readonly nave: Nave,
  pub readonly covers: List<Cover>,
  pub readonly now: Ms = 0,
  pub readonly steps: List<Step> = [],
  pub readonly outcome: Outcome? = none,
  pub readonly is_tracing: Bool = false,
  lifted_at: Ms? = none,
}
  claim every step in @steps { step.at <= @now and step.at < @nave.vows_at }
  claim every i in 0..@steps.size { follows_on(@steps[i], @steps[..i], @nave) }
  claim if @lifted_at is some(since) { since >= ready_after(@steps) }
  // Each sound that the nave gives warning of is made, and nothing else covers a squeak.
  claim noises.keeps_to_timetable(@covers, @nave.cues, @nave.walls)
  claim every step in @steps { squeaks_and_echoes(step, @nave) }
  claim every step in @steps { is_judged_fairly(step, @nave, @covers) }
  claim if @outcome is some(outcome) { is_deserved(outcome, @steps, @nave, @now) }
  claim if @outcome is some(outcome) { is_first_failure(outcome, @steps, @nave) }
  // Nothing that's done to a walk makes it a tracing, or an ordinary walk again.
  claim every method { @is_tracing == old @is_tracing }

spec fn place_after(steps: [Step]) -> Point { steps.last()?.to else entrance }

spec fn ready_after(steps: [Step]) -> Int {
  if steps.last() is some(step) { step.at + recovery_ms } else { 0 }
}

// A step starts where the last one landed, ends on clear floor, and isn't taken before the foot has
// recovered and the leg has stretched that far.
spec fn follows_on(step: Step, earlier: [Step], nave: Nave) -> Bool {
  step.from == place_after(earlier)
    and nave.can_stand_on(step.to)
    and step.at >= ready_after(earlier) + distance(step.from, step.to) * stretch_ms_per_cm
}

// A step's waves are the squeak of that stride, from where it lands, and an echo off each wall.
pub spec fn squeaks_and_echoes(step: Step, nave: Nave) -> Bool {
  Stride.of(distance(step.from, step.to)) is some(stride)
    and sound.is_sound_and_echoes(step.waves, hearing.squeak(step.to, stride, step.at), nave.walls)
}

// Everyone in earshot of the squeak or its echoes has a verdict, and it's the one that the rings
// show.
pub spec fn is_judged_fairly(step: Step, nave: Nave, covers: [Cover]) -> Bool {
  is_complete = every wave in step.waves {
    hearing.overlooks_nobody(step.arrivals, wave, nave.seating.listeners)
  }

  is_sound = every arrival in step.arrivals {
    step.waves.has(arrival.wave)
      and nave.seating.listeners.has(arrival.listener)
      and hearing.can_hear(arrival.listener, arrival.wave)
      and hearing.is_as_shown(arrival, covers)
  }

  is_complete and is_sound
}

spec fn is_noticed_by(step: Step, now: Int) -> Bool {
  any arrival in step.arrivals { arrival.is_noticed and arrival.at <= now }
}

spec fn mistakes_by(steps: [Step], now: Int) -> Int {
  steps.count(step => is_noticed_by(step, now))
}

// Someone has noticed a squeak during the hush.
spec fn has_objected(steps: [Step], nave: Nave, now: Int) -> Bool {
  any step in steps {
    any arrival in step.arrivals {
      arrival.is_noticed and arrival.at <= now and nave.is_hushed(arrival.at)
    }
  }
}

spec fn have_all_arrived(steps: [Step], now: Int) -> Bool {
  every step in steps {
    every arrival in step.arrivals { arrival.at <= now }
  }
}

spec fn is_deserved(outcome: Outcome, steps: [Step], nave: Nave, now: Int) -> Bool {
  is_seated = nave.goal().has(place_after(steps))
  is_settled = is_seated and have_all_arrived(steps, now)
  match outcome {
    :silent => is_settled and is_unnoticed(steps)
    :noted =>
      is_settled and 1 <= mistakes_by(steps, now) <= 3 and not has_objected(steps, nave, now)
    :too_late => now >= nave.vows_at and not is_seated
    :shown_out => mistakes_by(steps, now) >= 4
    :objected => has_objected(steps, nave, now)
  }
}

// In the same millisecond, an objection comes before being shown out, and that before being late.
spec fn wins_a_tie(outcome: Outcome, other: Outcome) -> Bool {
  (outcome, other) is (:objected, :shown_out | :too_late) | (:shown_out, :too_late)
}

// Whenever these steps have failed in any way, they've already failed in this one.
spec fn is_first_failure(outcome: Outcome, steps: [Step], nave: Nave) -> Bool {
  every moment: Int {
    every other: Outcome {
      latest = if wins_a_tie(other, outcome) { moment - 1 } else { moment }
      if not other.is_success() and is_deserved(other, steps, nave, moment) {
        is_deserved(outcome, steps, nave, latest)
      }
    }
  }
}

// Each walk's clock may have moved in any jumps and stopped anywhere, and either may be a tracing.
pub proof fn the_same_steps_earn_the_same_stamp(one: Walk, other: Walk) {
  require one.nave == other.nave and one.steps == other.steps
  claim if one.outcome is not none and other.outcome is not none { one.outcome == other.outcome }

  (some(a), some(b)) = (one.outcome, other.outcome) else return

  // A walk is only approved once every squeak has arrived, so it has no mistakes still to come.
  if a.is_success() {
    prove mistakes_by(one.steps, other.now) <= mistakes_by(one.steps, one.now)
  }

  if b.is_success() {
    prove mistakes_by(one.steps, one.now) <= mistakes_by(one.steps, other.now)
  }

  if wins_a_tie(a, b) { no_two_are_first(a, b, one.steps, one.nave, one.now) }
  if wins_a_tie(b, a) { no_two_are_first(b, a, one.steps, one.nave, other.now) }
}

// If they were, each would have come before the other, and so on back to before the service.
proof fn no_two_are_first(a: Outcome, b: Outcome, steps: [Step], nave: Nave, moment: Int) {
  require wins_a_tie(a, b) and is_first_failure(a, steps, nave) and is_first_failure(b, steps, nave)
  claim not is_deserved(a, steps, nave, moment)

  if moment >= 0 { no_two_are_first(a, b, steps, nave, moment - 1) }
}

pub fn Walk.new(take nave: Nave) -> Walk {
  Walk { covers: noises.covers_of(nave.cues, nave.walls), nave }
}

// The walk as it was at `moment`, with the foot down. This is the only way to turn the clock back,
// so whatever comes of it is a tracing.
pub fn Walk.traced_to(self, moment: Ms) -> Walk {
  require moment <= @now
  claim result.is_tracing and result.now == moment and not result.is_lifted()
  claim result.nave == @nave and result.covers == @covers
  claim result.steps == @steps.filter(step => step.at <= moment)
  claim if result.outcome is none {
    every outcome: Outcome { not is_deserved(outcome, result.steps, @nave, moment) }
  }

  steps = @steps.filter(step => step.at <= moment)
  var tracing = Walk { nave: @nave, covers: @covers, now: moment, steps, is_tracing: true }
  tracing.advance_to(moment)
  tracing
}

// Being a tracing makes no difference to where a foot can go, who notices it, or how the walk ends.
pub proof fn a_tracing_is_judged_like_any_walk(tracing: Walk, straight: Walk, place: Point) {
  require tracing.nave == straight.nave and tracing.covers == straight.covers
  require tracing.steps == straight.steps and tracing.now == straight.now
  require tracing.outcome == straight.outcome and tracing.lifted_at == straight.lifted_at
  claim tracing.can_step_to(place) == straight.can_step_to(place)
  claim if tracing.can_step_to(place) {
    tracing.imagine(tracing.foot(), place, tracing.now)
      == straight.imagine(straight.foot(), place, straight.now)
  }

  claim tracing.judge() == straight.judge()
}

pub fn Walk.foot(self) -> Point { @steps.last()?.to else entrance }

pub fn Walk.is_seated(self) -> Bool { @nave.goal().has(@foot()) }

pub fn Walk.time_to_spare(self) -> Int { Int(@nave.vows_at) - (@steps.last()?.at else 0) }

pub fn Walk.is_under_way(self) -> Bool {
  @outcome is none and @now < @nave.vows_at and not @is_seated()
}

pub fn Walk.is_lifted(self) -> Bool { @lifted_at is not none }

// When the leg began to stretch, or when it would begin to if the foot were lifted now.
pub fn Walk.lifting_time(self) -> Ms {
  claim result >= ready_after(@steps)
  claim result == (@lifted_at else max(@now, ready_after(@steps)))

  ready_at = if @steps.last() is some(step) { step.at + recovery_ms } else { 0 }
  @lifted_at else max(@now, ready_at)
}

pub fn Walk.lift(edit self) {
  if @is_under_way() { @lifted_at = @lifting_time() }
}

pub fn Walk.lower(edit self) { @lifted_at = none }

// How far the lifted foot can reach by now.
pub fn Walk.stretch(self) -> Int {
  claim 0 <= result <= max_stride

  since = @lifted_at else return 0
  ((@now - since) / stretch_ms_per_cm).clamp(0, max_stride)
}

pub fn Walk.can_step_to(self, place: Point) -> Bool {
  @is_under_way()
    and @nave.can_stand_on(place)
    and min_stride <= distance(@foot(), place) <= @stretch()
}

// What would come of a step. The service runs to a timetable, so that's known from the start.
pub fn Walk.imagine(self, from: Point, to: Point, at: Ms) -> Step {
  claim result.from == from and result.to == to and result.at == at
  claim squeaks_and_echoes(result, @nave)
  claim is_judged_fairly(result, @nave, @covers)

  stride = Stride.of(distance(from, to)) else panic("no leg makes that stride")
  waves = hearing.squeak(to, stride, at).with_echoes(@nave.walls)
  arrivals = hearing.arrivals(waves, @nave.seating.listeners, @covers)
  Step { from, to, at, waves, arrivals }
}

// If the foot can't go there, it's put back where it was without a sound.
pub fn Walk.step_to(edit self, place: Point) {
  claim if old @can_step_to(place) {
    @foot() == place and @steps.size == old @steps.size + 1
  } else {
    identical(@steps, old @steps)
  }

  if @can_step_to(place) { @steps.push(@imagine(@foot(), place, @now)) }
  @lifted_at = none
}

// The mistakes that have been heard so far, in order.
pub fn Walk.mistakes(self) -> List<Arrival> {
  claim if is_unnoticed(@steps) { result.is_empty() }
  claim result.size == mistakes_by(@steps, @now)
  claim every mistake in result { mistake.at <= @now }

  var heard = List<Arrival>()
  for step in @steps {
    if step.mistake() is some(mistake) and mistake.at <= @now { heard.push(mistake) }
  }

  heard.sorted_by(mistake => mistake.at)
}

pub fn Walk.advance_to(edit self, now: Ms) {
  claim if old @outcome is not none { @outcome == old @outcome }
  claim @now == max(old @now, now) and identical(@steps, old @steps)

  // A walk never goes on once it has earned an ending.
  claim if @outcome is none {
    every outcome: Outcome { not is_deserved(outcome, @steps, @nave, @now) }
  }

  @now = max(@now, now)
  if @outcome is none { @outcome = @judge() }
}

spec fn is_unnoticed(steps: [Step]) -> Bool {
  every step in steps {
    every arrival in step.arrivals { not arrival.is_noticed }
  }
}

fn Walk.is_shown_out_by(self, moment: Int) -> Bool {
  claim result == (mistakes_by(@steps, moment) >= 4)

  @steps.count(step => step.mistake() is some(mistake) and mistake.at <= moment) > notes_allowed
}

fn Walk.first_objection(self) -> Arrival? {
  claim (result is not none) == has_objected(@steps, @nave, @now)
  claim if result is some(first) {
    first.at <= @now and is_first_in_the_hush(first, @steps, @nave)
  }

  @steps
    .flat_map(step => step.arrivals)
    .filter(arrival => arrival.is_noticed and arrival.at <= @now and @nave.is_hushed(arrival.at))
    .min_by(arrival => arrival.at)
}

// The first to notice a squeak in the hush, which needn't be whoever the step's note blames.
pub fn Walk.objection(self) -> Arrival? {
  claim (result is not none) == (@outcome == :objected)
  claim if result is some(first) { is_first_in_the_hush(first, @steps, @nave) }

  if @outcome == :objected { @first_objection() } else { none }
}

spec fn is_first_in_the_hush(first: Arrival, steps: [Step], nave: Nave) -> Bool {
  is_real = any step in steps { step.arrivals.has(first) }
  is_real and first.is_noticed and nave.is_hushed(first.at) and every step in steps {
    every other in step.arrivals {
      if other.is_noticed and nave.is_hushed(other.at) { first.at <= other.at }
    }
  }
}

fn Walk.judge(self) -> Outcome? {
  claim if result is some(outcome) { is_deserved(outcome, @steps, @nave, @now) }
  claim if result is some(outcome) { is_first_failure(outcome, @steps, @nave) }
  claim if result is none {
    every outcome: Outcome { not is_deserved(outcome, @steps, @nave, @now) }
  }

  claim if result == :silent { @is_seated() and is_unnoticed(@steps) }

  // Nobody is thrown out unheard, or called late once they're in their seat.
  claim if is_unnoticed(@steps) {
    result != :shown_out and result != :objected and result != :noted
  }

  claim if result == :too_late { @now >= @nave.vows_at and not @is_seated() }

  // The clock moves in jumps, and may have passed several failures. Only the first counts.
  until = if @is_seated() { @now } else { min(@now, @nave.vows_at) }
  if @first_objection() is some(first) and first.at <= until {
    return if @is_shown_out_by(first.at - 1) { :shown_out } else { :objected }
  }

  if @is_shown_out_by(until) { return :shown_out }
  if not @is_seated() {
    return if @now >= @nave.vows_at { :too_late } else { none }
  }

  // Sitting down doesn't call back a squeak that's still on its way.
  if @steps.any(step => step.arrivals.any(arrival => arrival.at > @now)) { return none }
  if @steps.all(step => step.mistake() is none) { :silent } else { :noted }
}
