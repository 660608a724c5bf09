// The canvases that the game is drawn on.
import browser
import ./drawing/omens
import ./drawing/pen { Pen }
import ./drawing/plan
import ./drawing/rings
import ./drawing/viewport { Viewport }
import ./play
import ./rules/sheets { Sheet }

pub view Stage() {
  <div id="stage">
    <canvas
      id="plan"
      role="img"
      aria-label="A floor plan of {play.walk.nave.title}"
      on.mount={await keep_plan_drawn(element)}
    ></canvas>
    <canvas id="rings" aria-hidden="true" on.mount={await animate(element, :rings)}></canvas>
    <canvas id="figures" aria-hidden="true" on.mount={await animate(element, :figures)}></canvas>
  </div>
}

fn viewport_of(canvas: HTMLCanvasElement) -> Viewport {
  Viewport(play.walk.nave, F64(canvas.client_width), F64(canvas.client_height))
}

// The plan has thousands of lines, so it's only drawn again when it has to be.
fn keep_plan_drawn(canvas: HTMLCanvasElement) {
  var drawn: (Sheet, Viewport, F64)? = none
  loop {
    wanted = (play.sheet, viewport_of(canvas), window.device_pixel_ratio)
    if drawn != wanted and Pen.on_clean(canvas, wanted.1) is some(pen) {
      plan.draw(pen, play.walk.nave)
    }

    drawn = wanted
    _ = await Window.next_frame()
  }
}

type Layer = rings | figures

fn animate(canvas: HTMLCanvasElement, layer: Layer) {
  loop {
    _ = await Window.next_frame()
    pen = Pen.on_clean(canvas, viewport_of(canvas)) else return
    match layer {
      :rings => rings.draw(pen, play.walk)
      :figures => draw_figures(pen)
    }
  }
}

fn draw_figures(pen: Pen) { omens.draw(pen, play.walk) }
