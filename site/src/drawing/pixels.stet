// Measures on the canvas, in pixels from its top left corner. The plan's own are in centimeters,
// and are a Point, a Spot or a Rect. A Viewport turns one kind into the other.

// A place on the canvas, or the size of something there.
pub data Pixels { x: F64, y: F64 }
pub Pixels is vector

pub fn Pixels.new(x: F64, y: F64) -> Pixels { Pixels { x, y } }

pub fn Pixels.square(side: F64) -> Pixels { Pixels(side, side) }

pub fn Pixels.polar(angle: F64, length: F64) -> Pixels { Pixels(angle.cos(), angle.sin()) * length }

pub fn Pixels.angle(self) -> F64 { @y.atan2(@x) }

pub fn Pixels.length(self) -> F64 { @x.hypot(@y) }

pub fn Pixels.rounded(self) -> (Int, Int) {
  (@x.round().to_int_clamped(-20_000, 20_000), @y.round().to_int_clamped(-20_000, 20_000))
}

// The whole pixels that something takes up, edges included.
pub data Patch { left: Int, top: Int, right: Int, bottom: Int }

pub fn Patch.around(middle: Pixels, size: Pixels) -> Patch {
  Patch.spanning(middle - size / 2.0, middle + size / 2.0)
}

pub fn Patch.spanning(corner: Pixels, opposite: Pixels) -> Patch {
  ((x1, y1), (x2, y2)) = (corner.rounded(), opposite.rounded())
  Patch { left: min(x1, x2), top: min(y1, y2), right: max(x1, x2), bottom: max(y1, y2) }
}

pub fn Patch.middle(self) -> Pixels { Pixels(F64(@left + @right), F64(@top + @bottom)) / 2.0 }

pub fn Patch.size(self) -> Pixels { Pixels(F64(@right - @left), F64(@bottom - @top)) }

pub fn Patch.has(self, place: Pixels) -> Bool {
  (x, y) = place.rounded()
  @left <= x <= @right and @top <= y <= @bottom
}
