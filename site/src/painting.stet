// What's painted in each frame, from the bottom up, and what's kept from one frame to the next.
import browser
import ./drawing/earshot
import ./drawing/layout { Layout }
import ./drawing/markup
import ./drawing/pen { Pen }
import ./drawing/people
import ./drawing/plan
import ./drawing/rings
import ./drawing/shoes
import ./drawing/viewport { Viewport }
import ./drawing/warnings
import ./framing
import ./play
import ./rules/notes { Note }
import ./rules/sheets { Sheet }

pub fn paint(fit: Viewport) {
  keep_plan_drawn(fit)
  if Pen.on_clean(document.element("canvas#rings"), fit) is some(pen) {
    rings.draw(pen, play.shown)
  }

  if Pen.on_clean(document.element("canvas#figures"), fit) is some(pen) { draw_figures(pen) }
}

fn draw_figures(pen: Pen) {
  places = layout_for(pen)
  aimed = play.aimed_step()
  if aimed is some(step) { earshot.draw(pen, play.walk, step, play.has_lead_lines) }
  people.draw(pen, play.shown)
  markup.draw(pen, play.shown, play.notes, places)
  for name in people.names(pen.viewport, play.walk.nave) { pen.label(name) }
  shoes.draw(pen, play.shown)
  if aimed is some(step) {
    shoes.draw_aim(pen, play.walk, step, play.landing() is not none)
  }

  // Warnings come last, so that nothing is drawn over one.
  warnings.draw(pen, play.shown, places)
}

// The plan has thousands of lines, so it's only drawn again when it has to be.
var drawn: (Sheet, Viewport, F64)? = none

pub fn keep_plan_drawn(fit: Viewport) {
  wanted = (play.sheet, fit, window.device_pixel_ratio)
  if @drawn == wanted { return }
  pen = Pen.on_clean(document.element("canvas#plan"), fit) else return
  plan.draw(pen, play.walk.nave)
  @drawn = wanted
}

pub fn forget_the_plan() { @drawn = none }

// The lettering is only laid out again when there's a new sheet, size or note, or a closer view
// sets out for a new place.
var laid_out: ((Sheet, Viewport, List<Note>), Layout)? = none

fn layout_for(pen: Pen) -> Layout {
  fit = framing.viewport_in(pen.viewport.size.x, pen.viewport.size.y, play.center_after_glide())
  wanted = (play.sheet, fit, play.notes)
  if @laid_out is some((made_for, kept)) and made_for == wanted { return kept }
  places = Layout(fit, play.walk.nave, play.notes, (text, hand) => pen.size_of(text, hand))
  @laid_out = (wanted, places)
  places
}
