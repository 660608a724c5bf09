import ./geometry { Point }
import ./nave { Nave }
import ./noises { Cue }
import ./seating
import ./sound { Ms }
import ./walk { Walk }

// The goal begins at x = 525, and the only guest is at (380, -135).
pub fn chapel(take cues: List<Cue> = []) -> Nave {
  Nave {
    title: "Chapel",
    brief: "",
    seating: seating.read_chart("o..\n===\n..."),
    cues,
    vows_at: 20_000,
  }
}

// Lifts the foot at once, and puts it down in the middle of the aisle when the time comes.
pub fn stride(edit walk: Walk, x: Int, at: Ms) {
  walk.lift()
  walk.advance_to(at)
  walk.step_to(Point(x, 0))
}
