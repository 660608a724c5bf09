// Where a warning's dial is on the canvas, and the line that joins it to its caption.
import ../rules/noises { Source }
import ./pixels { Patch, Pixels }
import ./viewport { Spot, Viewport }

// A source's own dial grows with the plan, but its stand-in's keeps one size.
pub const radius_cm = 58.0
pub const stand_in_radius_pixels = 12.0

// This has room for the arrow too.
pub const stand_in_size = Pixels.square(42.0)

// The ink goes this far past the circle.
const rim_pixels = 2.0

// A line that passed any nearer than this to a patch could seem to end there.
const berth_pixels = 3.0

// The radius is in pixels, and the patch is all that it takes up.
pub data Dial { middle: Pixels, radius: F64, patch: Patch }

pub fn Dial.of(source: Source, view: Viewport) -> Dial {
  middle = view.to_screen(Spot.of(source.place))
  patch = Patch.around(middle, view.across(inked_radius(view)))
  Dial { middle, radius: radius_cm * view.scale, patch }
}

pub fn Dial.stand_in(middle: Pixels) -> Dial {
  Dial { middle, radius: stand_in_radius_pixels, patch: Patch.around(middle, stand_in_size) }
}

// Stand-ins pile up on a canvas that's too small for them all.
pub fn Dial.is_under(self, other: Dial) -> Bool { other.patch.has(@middle) }

// A closer view may leave out some or all of a source's own dial.
pub fn needs_a_stand_in(source: Source, view: Viewport) -> Bool {
  view.leaves_out(Spot.of(source.place), radius: inked_radius(view))
}

fn inked_radius(view: Viewport) -> F64 { radius_cm + rim_pixels / view.scale }

pub data Leader { from: Pixels, to: Pixels }

// It runs from the dial's rim to the nearest edge of the patch.
pub fn Dial.leader_to(self, patch: Patch) -> Leader {
  to = Pixels(
    @middle.x.clamp(F64(patch.left), F64(patch.right)),
    @middle.y.clamp(F64(patch.top), F64(patch.bottom)),
  )
  Leader { from: @middle + Pixels.polar((to - @middle).angle(), @radius), to }
}

pub fn Leader.length(self) -> F64 { (@to - @from).length() }

pub fn Leader.touches(self, patch: Patch) -> Bool {
  half = patch.size() / 2.0 + Pixels.square(berth_pixels)
  (off, run) = ((@from + @to) / 2.0 - patch.middle(), (@to - @from) / 2.0)

  // If they're apart, there's a gap along one side of the patch, or across the line.
  off.x.abs() <= half.x + run.x.abs()
    and off.y.abs() <= half.y + run.y.abs()
    and (off.x * run.y - off.y * run.x).abs() <= half.x * run.y.abs() + half.y * run.x.abs()
}
