// How much of the plan the canvases show: all of it, or a closer view.
import browser
import ./drawing/viewport { Viewport }
import ./play
import ./rules/geometry { Point }

pub fn viewport_in(width: F64, height: F64, center: Point) -> Viewport {
  whole = Viewport(play.walk.nave, width, height)
  if play.is_closer { whole.closer(center) } else { whole }
}

pub fn current_viewport() -> Viewport {
  canvas = document.element("canvas#plan")
  viewport_in(F64(canvas.client_width), F64(canvas.client_height), play.center_of_view())
}
