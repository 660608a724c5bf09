// The state of the game on the page.
import ./rules/sheets { Sheet }
import ./rules/walk { Walk }

pub var sheet = Sheet.chapel
pub var walk = Walk(Sheet.chapel.nave())

pub fn open(chosen: Sheet) {
  @sheet = chosen
  @walk = Walk(chosen.nave())
}

// A hidden tab gets no frames, so a longer gap than this counts as this much.
const longest_frame_ms = 100

task keep_time {
  var last_frame = await frame_time()
  loop {
    frame = await frame_time()
    tick(min(frame - last_frame, longest_frame_ms))
    last_frame = frame
  }
}

fn frame_time() -> Int { (await Window.next_frame()).round().to_int_clamped() }

// The service is rehearsed over and over, for study.
fn tick(elapsed: Int) {
  now = @walk.now + elapsed
  if now < @walk.nave.vows_at { @walk.advance_to(now) } else { open(@sheet) }
}
