// The canvases that the game is played on, and the loop that moves its clock.
import browser
import ./controls
import ./focus
import ./framing
import ./painting
import ./play

// A hidden tab gets no frames, so a longer gap than this counts as this much.
const longest_frame_ms = 100

pub view Stage() {
  // A browser takes the focus that a page opens with for the keyboard's, even on a phone, and would
  // mark it.
  var is_focused_on_load = true

  <div
    id="stage"
    class.focused-on-load={@is_focused_on_load}
    class.closer-view={play.is_closer}
    tabindex="0"
    role="application"
    aria-label="The aisle. Aim with the arrow keys, hold Space, and release it to step."
    autofocus
    on.mount={
      focus.follow_clicks()
      controls.listen_for_escape()
      await animate()
    }
    on.pointerdown={controls.press_pointer(event)}
    on.pointermove={controls.move_pointer(event)}
    on.pointerleave={controls.lose_pointer(event)}
    on.pointerup={controls.release_pointer(event)}
    on.pointercancel={play.think_better_of_it()}
    // A second button gets no pointerdown, and its context menu may not come until it's let go.
    on.mousedown={if event.button == 2 { play.think_better_of_it() }}
    on.contextmenu={event.prevent_default()}
    on.blur={
      @is_focused_on_load = false
      play.think_better_of_it()
    }
    on.keydown={
      @is_focused_on_load = false
      controls.press_key(event)
    }
    on.keyup={controls.release_key(event)}
  >
    <canvas id="plan" role="img" aria-label="A floor plan of {play.walk.nave.title}"></canvas>
    <canvas id="rings" aria-hidden="true"></canvas>
    <canvas id="figures" aria-hidden="true"></canvas>
  </div>
}

// One loop moves the clock and then paints, so a step is judged by the moment that's on the screen,
// and the three canvases slide as one.
fn animate() {
  // A canvas comes back blank when the browser's graphics are reset.
  document.element("canvas#plan").on_contextrestored(_ => painting.forget_the_plan())
  painting.keep_plan_drawn(framing.current_viewport())
  var last_frame = await frame_time()
  loop {
    frame = await frame_time()
    play.tick(min(frame - last_frame, longest_frame_ms))
    last_frame = frame
    fit = framing.current_viewport()
    controls.keep_pointing(fit)
    play.show_aim()
    painting.paint(fit)
  }
}

fn frame_time() -> Int { (await Window.next_frame()).round().to_int_clamped() }
