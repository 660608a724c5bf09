// How the mouse, a finger and the keys work your foot.
import browser
import ./drawing/pixels { Pixels }
import ./drawing/viewport { Viewport }
import ./framing
import ./play

const arrow_key_cm = 10.0
const drag_cm_per_pixel = 1.0

// What's holding the foot up. Nothing else can put it down, so a second finger does no harm.
type Grip = pointer(id: Int) | space_bar

var grip: Grip? = none

// Where a drag has got to. An event's own `dx` is in whole pixels, which would lose a slow drag.
var finger = Pixels(0.0, 0.0)

// Where the mouse is while it's on the plan, and the view in which it last aimed.
var mouse: Pixels? = none
var aimed_in: Viewport? = none

fn take_hold(by: Grip) {
  if play.is_holding { return }
  @grip = by
  play.hold()
}

fn let_go(by: Grip) {
  if @grip == by { play.release() }
}

pub fn press_pointer(event: PointerEvent) {
  if event.button != 0 { return }
  if not event.touch { move_pointer(event) }
  take_hold(:pointer(event.id))
  if @grip == :pointer(event.id) { @finger = Pixels(event.x, event.y) }
}

// A finger would hide what it pointed at, so it drags the footprint from anywhere on the plan.
pub fn move_pointer(event: PointerEvent) {
  fit = framing.viewport_in(event.width, event.height, play.center_of_view())
  pixel = Pixels(event.x, event.y)
  if not event.touch {
    point_at(pixel, fit)
  } else if @grip == :pointer(event.id) {
    // Rounding the two ends, and not the move, lets a slow drag add up.
    pace = drag_cm_per_pixel / fit.zoom
    (from, to) = (fit.direction_on_plan(@finger * pace), fit.direction_on_plan(pixel * pace))
    play.nudge_aim(to.rounded().minus(from.rounded()))
    @finger = pixel
  }
}

pub fn release_pointer(event: PointerEvent) { let_go(:pointer(event.id)) }

pub fn lose_pointer(event: PointerEvent) {
  if not event.touch { @mouse = none }
}

fn point_at(pixel: Pixels, fit: Viewport) {
  @mouse = pixel
  if play.review is not none { return }
  @aimed_in = fit
  play.aim_at(fit.to_plan(pixel).rounded())
}

// A closer view slides under a mouse that keeps still.
pub fn keep_pointing(fit: Viewport) {
  (some(pixel), some(before)) = (@mouse, @aimed_in) else return
  has_slid = fit != before and (fit.is_closer() or before.is_closer())
  if has_slid and play.is_pointing { point_at(pixel, fit) }
}

table arrow(key: Str) -> Pixels? {
  "ArrowLeft"  => Pixels(-1.0, 0.0)
  "ArrowRight" => Pixels(1.0, 0.0)
  "ArrowUp"    => Pixels(0.0, -1.0)
  "ArrowDown"  => Pixels(0.0, 1.0)
  else         => none
}

pub fn press_key(event: KeyEvent) {
  if arrow(event.key) is some(direction) {
    event.prevent_default()
    play.nudge_aim(framing.current_viewport().direction_on_plan(direction * arrow_key_cm).rounded())
  } else if event.key == " " {
    event.prevent_default()
    if not event.repeat { take_hold(:space_bar) }
  }
}

pub fn release_key(event: KeyEvent) {
  if event.key == " " { let_go(:space_bar) }
}

// A tip would swallow Escape, so it's heard on its way down, wherever the focus is.
pub fn listen_for_escape() {
  window.on_keydown(event => if event.key == "Escape" { play.think_better_of_it() }, capture: true)
}
