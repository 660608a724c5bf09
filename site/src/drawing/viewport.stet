// Fits a whole plan into the canvas, or a closer view of a part of it.
import ../rules/geometry { Point, Rect }
import ../rules/nave { Nave }
import ./pixels { Patch, Pixels }

// A place on the plan, in centimeters that needn't be whole.
pub data Spot { x: F64, y: F64 }
pub Spot is vector

pub fn Spot.new(x: F64, y: F64) -> Spot { Spot { x, y } }

pub fn Spot.of(point: Point) -> Spot { Spot(F64(point.x), F64(point.y)) }

pub fn Spot.polar(angle: F64, length: F64) -> Spot { Spot(angle.cos(), angle.sin()) * length }

pub fn Spot.angle(self) -> F64 { @y.atan2(@x) }

pub fn Spot.length(self) -> F64 { @x.hypot(@y) }

// A dragged pointer can be any distance off the plan.
pub fn Spot.rounded(self) -> Point {
  Point(@x.round().to_int_clamped(-20_000, 20_000), @y.round().to_int_clamped(-20_000, 20_000))
}

// On a tall screen the plan is turned, so that the altar is at the top.
pub data Viewport { origin: Pixels, scale: F64, is_turned: Bool, size: Pixels, zoom: F64 = 1.0 }

pub fn extent(nave: Nave) -> Rect {
  half = nave.half_width() + 205
  Rect { west: -280, north: -half, east: nave.chancel_x() + nave.half_width() + 120, south: half }
}

pub fn Viewport.new(nave: Nave, width: F64, height: F64) -> Viewport {
  area = extent(nave)
  is_turned = height > width
  (long, short) = (max(width, height), min(width, height))
  fit = min(long / F64(area.east - area.west), short / F64(area.south - area.north))
  scale = max(fit, 0.01)

  middle = F64(area.west + area.east) / 2.0 * scale
  size = Pixels(width, height)
  shift = if is_turned { Pixels(0.0, middle) } else { Pixels(-middle, 0.0) }
  Viewport { origin: size / 2.0 + shift, scale, is_turned, size }
}

// The same space and the same way up, twice as large, with `center` in the middle.
pub fn Viewport.closer(self, center: Point) -> Viewport {
  doubled = Viewport { ..self, scale: @scale * 2.0, zoom: @zoom * 2.0 }
  Viewport { ..doubled, origin: @origin + @size / 2.0 - doubled.to_screen(Spot.of(center)) }
}

pub fn Viewport.is_closer(self) -> Bool { @zoom > 1.0 }

pub fn Viewport.to_screen(self, place: Spot) -> Pixels {
  @origin + (if @is_turned { Pixels(place.y, -place.x) } else { Pixels(place.x, place.y) }) * @scale
}

pub fn Viewport.to_plan(self, pixel: Pixels) -> Spot {
  @direction_on_plan(pixel - @origin) / @scale
}

// This only turns it, so a pixel becomes a centimeter.
pub fn Viewport.direction_on_plan(self, on_screen: Pixels) -> Spot {
  if @is_turned { Spot(-on_screen.y, on_screen.x) } else { Spot(on_screen.x, on_screen.y) }
}

// How large a circle is drawn, whose radius is in centimeters.
pub fn Viewport.across(self, radius: F64) -> Pixels { Pixels.square(radius * (2.0 * @scale)) }

// Whether a closer view misses any of what's within `radius` of `place`.
pub fn Viewport.leaves_out(self, place: Spot, radius: F64 = 0.0) -> Bool {
  pixel = @to_screen(place)
  @is_closer() and @kept_in(pixel, @across(radius)) != pixel
}

// Nudges the middle of something of this size, so that it's all on the canvas.
pub fn Viewport.kept_in(self, middle: Pixels, size: Pixels) -> Pixels {
  (least, most) = (size / 2.0, @size - size / 2.0)
  Pixels(max(min(middle.x, most.x), least.x), max(min(middle.y, most.y), least.y))
}

// The place on the plan where it's drawn, once it has been nudged.
pub fn Viewport.nudged_in(self, place: Spot, size: Pixels) -> Spot {
  @to_plan(@kept_in(@to_screen(place), size))
}

// The pixels that it takes up there.
pub fn Viewport.patch_in_view(self, place: Spot, size: Pixels) -> Patch {
  Patch.around(@kept_in(@to_screen(place), size), size)
}

pub fn Viewport.patch_of(self, floor: Rect) -> Patch {
  Patch.spanning(
    @to_screen(Spot(F64(floor.west), F64(floor.north))),
    @to_screen(Spot(F64(floor.east), F64(floor.south))),
  )
}

pub fn Viewport.canvas(self) -> Patch { Patch.around(@size / 2.0, @size) }
