// The canvases that the game is drawn on, and the pointer and keys that play it.
import browser
import ./drawing/earshot
import ./drawing/layout { Layout }
import ./drawing/markup
import ./drawing/warnings
import ./drawing/pen { Pen }
import ./drawing/people
import ./drawing/pixels { Pixels }
import ./drawing/plan
import ./drawing/rings
import ./drawing/shoes
import ./drawing/viewport { Viewport }
import ./focus
import ./play
import ./rules/geometry { Point }
import ./rules/notes { Note }
import ./rules/sheets { Sheet }

const arrow_key_cm = 10.0
const drag_cm_per_pixel = 1.0

// A hidden tab gets no frames, so a longer gap than this counts as this much.
const longest_frame_ms = 100

// What's holding the foot up. Nothing else can put it down, so a second finger does no harm.
type Grip = pointer(id: Int) | space_bar

var grip: Grip? = none

// Where a drag has got to. An event's own `dx` is in whole pixels, which would lose a slow drag.
var finger = Pixels(0.0, 0.0)

// Where the mouse is while it's on the plan, and the view in which it last aimed.
var mouse: Pixels? = none
var aimed_in: Viewport? = none

pub view Stage() {
  // A browser takes the focus that a page opens with for the keyboard's, even on a phone, and would
  // mark it.
  var is_focused_on_load = true

  <div
    id="stage"
    class.focused-on-load={@is_focused_on_load}
    class.closer-view={play.is_closer}
    tabindex="0"
    role="application"
    aria-label="The aisle. Aim with the arrow keys, hold Space, and release it to step."
    autofocus
    on.mount={
      focus.follow_clicks()
      listen_for_escape()
      await animate()
    }
    on.pointerdown={press_pointer(event)}
    on.pointermove={move_pointer(event)}
    on.pointerleave={if not event.touch { @mouse = none }}
    on.pointerup={let_go(:pointer(event.id))}
    on.pointercancel={play.think_better_of_it()}
    // A second button gets no pointerdown, and its context menu may not come until it's let go.
    on.mousedown={if event.button == 2 { play.think_better_of_it() }}
    on.contextmenu={event.prevent_default()}
    on.blur={
      @is_focused_on_load = false
      play.think_better_of_it()
    }
    on.keydown={
      @is_focused_on_load = false
      press_key(event)
    }
    on.keyup={if event.key == " " { let_go(:space_bar) }}
  >
    <canvas id="plan" role="img" aria-label="A floor plan of {play.walk.nave.title}"></canvas>
    <canvas id="rings" aria-hidden="true"></canvas>
    <canvas id="figures" aria-hidden="true"></canvas>
  </div>
}

fn take_hold(by: Grip) {
  if play.is_holding { return }
  @grip = by
  play.hold()
}

fn let_go(by: Grip) {
  if @grip == by { play.release() }
}

fn press_pointer(event: PointerEvent) {
  if event.button != 0 { return }
  if not event.touch { move_pointer(event) }
  take_hold(:pointer(event.id))
  if @grip == :pointer(event.id) { @finger = Pixels(event.x, event.y) }
}

// A finger would hide what it pointed at, so it drags the footprint from anywhere on the plan.
fn move_pointer(event: PointerEvent) {
  fit = viewport_in(event.width, event.height, play.center_of_view())
  pixel = Pixels(event.x, event.y)
  if not event.touch {
    point_at(pixel, fit)
  } else if @grip == :pointer(event.id) {
    // Rounding the two ends, and not the move, lets a slow drag add up.
    pace = drag_cm_per_pixel / fit.zoom
    (from, to) = (fit.direction_on_plan(@finger * pace), fit.direction_on_plan(pixel * pace))
    play.nudge_aim(to.rounded().minus(from.rounded()))
    @finger = pixel
  }
}

fn point_at(pixel: Pixels, fit: Viewport) {
  @mouse = pixel
  if play.review is not none { return }
  @aimed_in = fit
  play.aim_at(fit.to_plan(pixel).rounded())
}

// A closer view slides under a mouse that keeps still.
fn keep_pointing(fit: Viewport) {
  (some(pixel), some(before)) = (@mouse, @aimed_in) else return
  has_slid = fit != before and (fit.is_closer() or before.is_closer())
  if has_slid and play.is_pointing { point_at(pixel, fit) }
}

table arrow(key: Str) -> Pixels? {
  "ArrowLeft"  => Pixels(-1.0, 0.0)
  "ArrowRight" => Pixels(1.0, 0.0)
  "ArrowUp"    => Pixels(0.0, -1.0)
  "ArrowDown"  => Pixels(0.0, 1.0)
  else         => none
}

fn press_key(event: KeyEvent) {
  if arrow(event.key) is some(direction) {
    event.prevent_default()
    play.nudge_aim(current_viewport().direction_on_plan(direction * arrow_key_cm).rounded())
  } else if event.key == " " {
    event.prevent_default()
    if not event.repeat { take_hold(:space_bar) }
  }
}

// A tip would swallow Escape, so it's heard on its way down, wherever the focus is.
fn listen_for_escape() {
  window.on_keydown(event => if event.key == "Escape" { play.think_better_of_it() }, capture: true)
}

fn viewport_in(width: F64, height: F64, center: Point) -> Viewport {
  whole = Viewport(play.walk.nave, width, height)
  if play.is_closer { whole.closer(center) } else { whole }
}

fn current_viewport() -> Viewport {
  canvas = document.element("canvas#plan")
  viewport_in(F64(canvas.client_width), F64(canvas.client_height), play.center_of_view())
}

// The plan has thousands of lines, so it's only drawn again when it has to be.
var drawn: (Sheet, Viewport, F64)? = none

fn keep_plan_drawn(fit: Viewport) {
  wanted = (play.sheet, fit, window.device_pixel_ratio)
  if @drawn == wanted { return }
  pen = Pen.on_clean(document.element("canvas#plan"), fit) else return
  plan.draw(pen, play.walk.nave)
  @drawn = wanted
}

// One loop moves the clock and then paints, so a step is judged by the moment that's on the screen,
// and the three canvases slide as one.
fn animate() {
  // A canvas comes back blank when the browser's graphics are reset.
  document.element("canvas#plan").on_contextrestored(_ => @drawn = none)
  keep_plan_drawn(current_viewport())
  var last_frame = await frame_time()
  loop {
    frame = await frame_time()
    play.tick(min(frame - last_frame, longest_frame_ms))
    last_frame = frame
    fit = current_viewport()
    keep_pointing(fit)
    play.show_aim()
    keep_plan_drawn(fit)
    if Pen.on_clean(document.element("canvas#rings"), fit) is some(pen) {
      rings.draw(pen, play.shown)
    }

    if Pen.on_clean(document.element("canvas#figures"), fit) is some(pen) { draw_figures(pen) }
  }
}

fn frame_time() -> Int { (await Window.next_frame()).round().to_int_clamped() }

// The lettering is only laid out again when there's a new sheet, size or note, or a closer view
// sets out for a new place.
var laid_out: ((Sheet, Viewport, List<Note>), Layout)? = none

fn layout_for(pen: Pen) -> Layout {
  fit = viewport_in(pen.viewport.size.x, pen.viewport.size.y, play.center_after_glide())
  wanted = (play.sheet, fit, play.notes)
  if @laid_out is some((made_for, kept)) and made_for == wanted { return kept }
  places = Layout(fit, play.walk.nave, play.notes, (text, hand) => pen.size_of(text, hand))
  @laid_out = (wanted, places)
  places
}

fn draw_figures(pen: Pen) {
  places = layout_for(pen)
  aimed = play.aimed_step()
  if aimed is some(step) { earshot.draw(pen, play.walk, step, play.has_lead_lines) }
  people.draw(pen, play.shown)
  markup.draw(pen, play.shown, play.notes, places)
  for name in people.names(pen.viewport, play.walk.nave) { pen.label(name) }
  shoes.draw(pen, play.shown)
  if aimed is some(step) {
    shoes.draw_aim(pen, play.walk, step, play.landing() is not none)
  }

  // Warnings come last, so that nothing is drawn over one.
  warnings.draw(pen, play.shown, places)
}
