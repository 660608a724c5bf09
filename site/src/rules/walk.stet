// One attempt at an aisle: its steps, its clock and how it ends, and then turning it back. The
// words that its claims use are defined in step.stet and ending.stet.
import ./ending {
  Outcome, has_objected, is_deserved, is_first_failure, is_first_in_the_hush, mistakes_by,
}
import ./geometry { Point, distance }
import ./hearing { Arrival, Stride, max_stride, min_stride }
import ./nave { Nave, entrance }
import ./noises { Cover }
import ./sound { Ms }
import ./step {
  Step, follows_on, is_judged_fairly, ready_after, recovery_ms, squeaks_and_echoes,
  stretch_ms_per_cm,
}

pub const notes_allowed = 3

pub type Walk {
  pub readonly nave: Nave,
  pub readonly covers: List<Cover>,
  pub readonly now: Ms = 0,
  pub readonly steps: List<Step> = [],
  pub readonly outcome: Outcome? = none,
  pub readonly is_tracing: Bool = false,
  lifted_at: Ms? = none,
}
  claim every step in @steps { step.at <= @now and step.at < @nave.vows_at }
  claim every i in 0..@steps.size { follows_on(@steps[i], @steps[..i], @nave) }
  claim if @lifted_at is some(since) { since >= ready_after(@steps) }
  // Each sound that the nave gives warning of is made, and nothing else covers a squeak.
  claim noises.keeps_to_timetable(@covers, @nave.cues, @nave.walls)
  claim every step in @steps { squeaks_and_echoes(step, @nave) }
  claim every step in @steps { is_judged_fairly(step, @nave, @covers) }
  claim if @outcome is some(outcome) { is_deserved(outcome, @steps, @nave, @now) }
  claim if @outcome is some(outcome) { is_first_failure(outcome, @steps, @nave) }
  // Nothing that's done to a walk makes it a tracing, or an ordinary walk again.
  claim every method { @is_tracing == old @is_tracing }

pub fn Walk.new(take nave: Nave) -> Walk {
  Walk { covers: noises.covers_of(nave.cues, nave.walls), nave }
}

pub fn Walk.foot(self) -> Point { @steps.last()?.to else entrance }

pub fn Walk.is_seated(self) -> Bool { @nave.goal().has(@foot()) }

pub fn Walk.time_to_spare(self) -> Int { Int(@nave.vows_at) - (@steps.last()?.at else 0) }

pub fn Walk.is_under_way(self) -> Bool {
  @outcome is none and @now < @nave.vows_at and not @is_seated()
}

// Taking a step: the foot is lifted, the leg stretches, and the foot lands.

pub fn Walk.is_lifted(self) -> Bool { @lifted_at is not none }

// When the leg began to stretch, or when it would begin to if the foot were lifted now.
pub fn Walk.lifting_time(self) -> Ms {
  claim result >= ready_after(@steps)
  claim result == (@lifted_at else max(@now, ready_after(@steps)))

  ready_at = if @steps.last() is some(step) { step.at + recovery_ms } else { 0 }
  @lifted_at else max(@now, ready_at)
}

pub fn Walk.lift(edit self) {
  if @is_under_way() { @lifted_at = @lifting_time() }
}

pub fn Walk.lower(edit self) { @lifted_at = none }

// How far the lifted foot can reach by now.
pub fn Walk.stretch(self) -> Int {
  claim 0 <= result <= max_stride

  since = @lifted_at else return 0
  ((@now - since) / stretch_ms_per_cm).clamp(0, max_stride)
}

pub fn Walk.can_step_to(self, place: Point) -> Bool {
  @is_under_way()
    and @nave.can_stand_on(place)
    and min_stride <= distance(@foot(), place) <= @stretch()
}

// What would come of a step. The service runs to a timetable, so that's known from the start.
pub fn Walk.imagine(self, from: Point, to: Point, at: Ms) -> Step {
  claim result.from == from and result.to == to and result.at == at
  claim squeaks_and_echoes(result, @nave)
  claim is_judged_fairly(result, @nave, @covers)

  stride = Stride.of(distance(from, to)) else panic("no leg makes that stride")
  waves = hearing.squeak(to, stride, at).with_echoes(@nave.walls)
  arrivals = hearing.arrivals(waves, @nave.seating.listeners, @covers)
  Step { from, to, at, waves, arrivals }
}

// If the foot can't go there, it's put back where it was without a sound.
pub fn Walk.step_to(edit self, place: Point) {
  claim if old @can_step_to(place) {
    @foot() == place and @steps.size == old @steps.size + 1
  } else {
    identical(@steps, old @steps)
  }

  if @can_step_to(place) { @steps.push(@imagine(@foot(), place, @now)) }
  @lifted_at = none
}

// Moving the clock, and deciding the ending.

pub fn Walk.advance_to(edit self, now: Ms) {
  claim if old @outcome is not none { @outcome == old @outcome }
  claim @now == max(old @now, now) and identical(@steps, old @steps)

  // A walk never goes on once it has earned an ending.
  claim if @outcome is none {
    every outcome: Outcome { not is_deserved(outcome, @steps, @nave, @now) }
  }

  @now = max(@now, now)
  if @outcome is none { @outcome = @judge() }
}

fn Walk.judge(self) -> Outcome? {
  claim if result is some(outcome) { is_deserved(outcome, @steps, @nave, @now) }
  claim if result is some(outcome) { is_first_failure(outcome, @steps, @nave) }
  claim if result is none {
    every outcome: Outcome { not is_deserved(outcome, @steps, @nave, @now) }
  }

  // The clock moves in jumps, and may have passed several failures. Only the first counts.
  until = if @is_seated() { @now } else { min(@now, @nave.vows_at) }
  if @first_objection() is some(first) and first.at <= until {
    return if @is_shown_out_by(first.at - 1) { :shown_out } else { :objected }
  }

  if @is_shown_out_by(until) { return :shown_out }
  if not @is_seated() {
    return if @now >= @nave.vows_at { :too_late } else { none }
  }

  // Sitting down doesn't call back a squeak that's still on its way.
  if @steps.any(step => step.arrivals.any(arrival => arrival.at > @now)) { return none }
  if @steps.all(step => step.mistake() is none) { :silent } else { :noted }
}

fn Walk.is_shown_out_by(self, moment: Int) -> Bool {
  claim result == (mistakes_by(@steps, moment) >= 4)

  @heard_by(moment).size > notes_allowed
}

// The mistakes that have been heard so far, in order.
pub fn Walk.mistakes(self) -> List<Arrival> {
  claim result.size == mistakes_by(@steps, @now)
  claim every mistake in result { mistake.at <= @now }

  @heard_by(@now).sorted_by(mistake => mistake.at)
}

fn Walk.heard_by(self, moment: Int) -> List<Arrival> {
  var heard = List<Arrival>()
  for step in @steps {
    if step.mistake() is some(mistake) and mistake.at <= moment { heard.push(mistake) }
  }

  heard
}

// The first to notice a squeak in the hush, which needn't be whoever the step's note blames.
pub fn Walk.objection(self) -> Arrival? {
  claim (result is not none) == (@outcome == :objected)
  claim if result is some(first) { is_first_in_the_hush(first, @steps, @nave) }

  if @outcome == :objected { @first_objection() } else { none }
}

fn Walk.first_objection(self) -> Arrival? {
  claim (result is not none) == has_objected(@steps, @nave, @now)
  claim if result is some(first) {
    first.at <= @now and is_first_in_the_hush(first, @steps, @nave)
  }

  @steps
    .flat_map(step => step.arrivals)
    .filter(arrival => arrival.is_noticed and arrival.at <= @now and @nave.is_hushed(arrival.at))
    .min_by(arrival => arrival.at)
}

// Turning the clock back.

// The walk as it was at `moment`, with the foot down. This is the only way to turn the clock back,
// so whatever comes of it is a tracing.
pub fn Walk.traced_to(self, moment: Ms) -> Walk {
  require moment <= @now
  claim result.is_tracing and result.now == moment and not result.is_lifted()
  claim result.nave == @nave and result.covers == @covers
  claim result.steps == @steps.filter(step => step.at <= moment)
  claim if result.outcome is none {
    every outcome: Outcome { not is_deserved(outcome, result.steps, @nave, moment) }
  }

  steps = @steps.filter(step => step.at <= moment)
  var tracing = Walk { nave: @nave, covers: @covers, now: moment, steps, is_tracing: true }
  tracing.advance_to(moment)
  tracing
}

// Being a tracing makes no difference to where a foot can go, who notices it, or how the walk ends.
pub proof fn a_tracing_is_judged_like_any_walk(tracing: Walk, straight: Walk, place: Point) {
  require tracing.nave == straight.nave and tracing.covers == straight.covers
  require tracing.steps == straight.steps and tracing.now == straight.now
  require tracing.outcome == straight.outcome and tracing.lifted_at == straight.lifted_at
  claim tracing.can_step_to(place) == straight.can_step_to(place)
  claim if tracing.can_step_to(place) {
    tracing.imagine(tracing.foot(), place, tracing.now)
      == straight.imagine(straight.foot(), place, straight.now)
  }

  claim tracing.judge() == straight.judge()
}
