// Where the view is centered while Closer is on.
import ./geometry { Point }
import ./step { recovery_ms }
import ./walk { Walk }

const lead_cm = 150

// This leaves a frame or two to spare, out of the 0.3 s that a glide may take.
pub const glide_ms = 250

pub type Age = Int where 0 <= it <= glide_ms

// The glide has a clock of its own, `since_step`, so that a pause doesn't leave it halfway.
pub fn center(walk: Walk, since_step: Age) -> Point {
  claim result.y == 0
  claim if since_step == glide_ms or walk.steps.is_empty() { result.x == walk.foot().x + 150 }

  // It sets out from where it was, and never overshoots.
  claim if walk.steps.last() is some(step) {
    min(step.from.x, step.to.x) <= result.x - 150 <= max(step.from.x, step.to.x)
      and if since_step == 0 { result.x == step.from.x + 150 }
  }

  // The shoe is never left behind.
  claim 0 <= result.x - walk.foot().x <= 300

  stride = if walk.steps.last() is some(step) { step.to.x - step.from.x } else { 0 }
  left = glide_ms - since_step
  Point(walk.foot().x + lead_cm - stride * left * left / (glide_ms * glide_ms), 0)
}

// The view is still by the time that the next leg starts to stretch.
claim glide_ms <= 300 and glide_ms < recovery_ms
