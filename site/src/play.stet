// The state of the game on the page.
import storage
import ./audio/soundtrack
import ./audio/speaker { Speaker }
import ./focus
import ./rules/aim
import ./rules/chart { Chart }
import ./rules/ending { Outcome }
import ./rules/gaze { glide_ms }
import ./rules/geometry { Point }
import ./rules/hearing { max_stride }
import ./rules/notes { notes_on }
import ./rules/records { Records, Score, score_of }
import ./rules/review { Review }
import ./rules/route
import ./rules/sheets { Sheet }
import ./rules/solutions { route_for }
import ./rules/step { Step }
import ./rules/walk { Walk }

// Heads have this long to turn before the drawing is frozen and stamped.
const stamp_delay_ms = 900

// A fumble is explained for this much of the service, so a pause doesn't use it up.
const hint_ms = 3000

// Until the player slips in, the service is rehearsed over and over for them to study. They can
// also watch the draftsman walk it.
pub type Mode = rehearsing | watching | playing

// The clock only moves while it's running, and only the player's own walk is stamped or gone over.
// Closing a review goes back to the stamp if there was one, and otherwise to a pause.
type State = running(Mode) | paused(Mode) | stamped(Outcome) | going_over(Review)

// Why the last release didn't take a step.
pub type Fumble = too_soon | nowhere_to_go

// A mouse aims at a place on the plan. Keys and fingers aim from the foot, wherever that goes.
type Aim = at(Point) | from_foot(Point)

const straight_ahead = Aim.from_foot(Point(100, 0))

live saved = storage.slot("records", Records {})

pub var sheet = @saved.value.first_unfinished()

// `take_up` sets these four afresh for each walk.
pub var walk = rehearsal(@sheet)
var state = State.running(:rehearsing)
var since_ending = 0
var last_fumble: (Fumble, Int)? = none

var aiming = straight_ahead
var shown_aim = straight_ahead
var since_step: gaze.Age = glide_ms
pub var is_closer = false
var wants_lead_lines: Bool? = none

pub live mode = match @state {
  :running(current) | :paused(current) => current
  :stamped(_) | :going_over(_) => Mode.playing
}

// Going over a walk pauses it, unless its stamp had already stopped the clock.
pub live is_paused = match @state {
  :running(_) | :stamped(_) => false
  :paused(_) => true
  :going_over(_) => @earned_stamp is none
}

live earned_stamp = if @since_ending >= stamp_delay_ms { @walk.outcome } else { none }
pub live stamp = if @state is :stamped(outcome) { some(outcome) } else { none }
pub live review = if @state is :going_over(looking) { some(looking) } else { none }

// What's on the sheet, which is an earlier moment while the walk is being gone over.
pub live shown = if @state is :going_over(looking) { looking.shown() } else { @walk }

pub live notes = notes_on(@shown)

pub live fumble = match @last_fumble {
  some((why, at)) if @walk.now < at + hint_ms => some(why)
  else => none
}

pub live is_pointing = @aiming is :at(_)
pub live has_lead_lines = @wants_lead_lines else (@sheet == :chapel)

live is_in_play = @state is :running(:playing) | :paused(:playing)
pub live can_walk = @is_in_play and @walk.is_under_way()
pub live can_go_over = (@is_in_play or @state is :stamped(_)) and not @walk.steps.is_empty()

// The walk may be the draftsman's, or over, and then its lifted foot isn't the player's to put
// down.
pub live is_holding = @can_walk and @walk.is_lifted()

fn take_up(take next: Walk, take as_state: State) {
  @walk = next
  @state = as_state
  @since_ending = 0
  @last_fumble = none
}

pub fn open(chosen: Sheet, as_mode: Mode = :rehearsing) {
  @sheet = chosen
  fresh = if as_mode == :rehearsing { rehearsal(chosen) } else { Walk(chosen.nave()) }
  take_up(fresh, :running(as_mode))
  @aiming = straight_ahead
  show_aim()
}

// A rehearsal is joined partway through, so that there are rings to see at once.
fn rehearsal(of: Sheet) -> Walk {
  var rehearsed = Walk(of.nave())
  rehearsed.advance_to(9500)
  rehearsed
}

pub fn begin(as_mode: Mode = :playing) {
  open(@sheet, as_mode: as_mode)
  Speaker.wake()
  focus.after(:starting_afresh)
}

pub fn move_on(next: Sheet) {
  open(next)
  focus.after(:starting_afresh)
}

pub fn toggle_lead_lines() { @wants_lead_lines = not @has_lead_lines }

pub fn toggle_closer() { @is_closer = not @is_closer }

pub fn center_of_view() -> Point { gaze.center(@shown, @since_step) }

pub fn center_after_glide() -> Point { gaze.center(@shown, glide_ms) }

pub fn set_paused(paused: Bool) {
  if @state is :stamped(_) | :going_over(_) { return }
  think_better_of_it()
  @state = if paused { :paused(@mode) } else { :running(@mode) }
}

pub fn go_over() {
  if not @can_go_over { return }
  think_better_of_it()
  @since_step = glide_ms
  @state = :going_over(review.open(@walk) else panic("it has no step to go over"))
}

pub fn show_moment(moment: Int) {
  if edit @state is :going_over(looking) { looking.go_to(moment) }
}

pub fn choose_step(index: Int) {
  if edit @state is :going_over(looking) { looking.choose(index) }
}

pub fn close_review() {
  if @state is not :going_over(_) { return }
  @state = if @earned_stamp is some(outcome) { :stamped(outcome) } else { :paused(:playing) }
  focus.after(:closing_a_review)
}

// Takes the walk up again from a moment that was gone over.
pub fn walk_on(take tracing: Walk) {
  take_up(tracing, :paused(:playing))
  focus.after(:closing_a_review)
}

pub fn tick(elapsed: Int) {
  @since_step = min(@since_step + elapsed, glide_ms)
  if @state is not :running(_) { return }
  if @walk.outcome is not none { @since_ending += elapsed }
  now = @walk.now + elapsed
  match @mode {
    :rehearsing if now >= @walk.nave.vows_at => open(@sheet)
    :rehearsing => @walk.advance_to(now)
    :watching if @since_ending >= 2 * stamp_delay_ms => open(@sheet)
    :watching => advance_aloud(now)
    :playing => {
      advance_aloud(now)
      if @earned_stamp is some(outcome) { @state = :stamped(outcome) }
    }
  }
}

fn advance_aloud(now: Int) {
  (since, steps, was_over) = (@walk.now, @walk.steps.size, @walk.outcome is not none)
  if @mode == :watching {
    route.follow(edit @walk, route_for(@sheet), now)
  } else {
    @walk.advance_to(now)
  }

  soundtrack.catch_up(@walk, since)
  if @walk.steps.size > steps { follow_last_step() }
  if not was_over and @walk.outcome is some(outcome) { finish(outcome) }
}

// The draftsman's foot can land between two frames.
fn follow_last_step() {
  step = @walk.steps.last() else return
  @since_step = min(@walk.now - step.at, glide_ms)
  soundtrack.last_step(@walk)
}

fn finish(outcome: Outcome) {
  soundtrack.ending(outcome)
  if @mode != :playing { return }
  score = score_of(@walk) else return
  finished = @sheet
  @saved.change(it => it.add(finished, score))
}

pub fn best_on(wanted: Sheet) -> Score? { @saved.value.of(wanted) }

// Where the player is aiming, as measured from their foot.
fn offset_of(aimed: Aim) -> Point {
  match aimed {
    :at(place) => place.minus(@walk.foot())
    :from_foot(offset) => offset
  }
}

// Going over a walk changes nothing, not even the aim.
fn set_aim(aimed: Aim) {
  if @state is not :going_over(_) { @aiming = aimed }
}

pub fn aim_at(place: Point) { set_aim(:at(place)) }

pub fn nudge_aim(change: Point) {
  set_aim(:from_foot(aim.within_stride(aim.within_stride(offset_of(@aiming)).plus(change))))
}

// An aim only counts once it's painted, so a foot never lands where no footprint was shown.
pub fn show_aim() { @shown_aim = @aiming }

fn target() -> Point { @walk.foot().plus(offset_of(@shown_aim)) }

fn footprint(longest: Int) -> Point? { aim.footprint(@walk.nave, @walk.foot(), target(), longest) }

pub fn chances_ahead() -> Chart? {
  if @can_walk and @has_lead_lines { chart.of_aim(@walk, target()) } else { none }
}

// Where the foot would land if it were let go now.
pub fn landing() -> Point? { footprint(@walk.stretch()) }

// The step that letting go would take, or else the one that holding would lead to.
pub fn aimed_step() -> Step? {
  if @mode == :watching {
    move = try route_for(@sheet).get(@walk.steps.size)
    return @walk.imagine(@walk.foot(), move.to, @walk.now)
  }

  if not @can_walk { return none }
  place = landing() else try footprint(max_stride)
  @walk.imagine(@walk.foot(), place, @walk.now)
}

pub fn hold() {
  match @state {
    :running(:playing) => @walk.lift()
    :running(:rehearsing | :watching) => begin()
    :paused(_) => @state = :running(@mode)
    :stamped(_) | :going_over(_) => {}
  }
}

pub fn release() {
  Speaker.wake()
  if not @is_holding { return }
  place = landing() else {
    why = if footprint(max_stride) is none { Fumble.nowhere_to_go } else { :too_soon }
    @last_fumble = (why, @walk.now)
    return @walk.lower()
  }

  @last_fumble = none
  @walk.step_to(place)
  follow_last_step()
}

pub fn think_better_of_it() {
  if @is_holding { @walk.lower() }
}
