// A draftsman's pen. Places are in the plan's centimeters, but line widths and lettering are in
// pixels, so that they stay legible at any scale.
import browser
import math { tau }
import ../rules/geometry { Rect }
import ./pixels { Pixels }
import ./viewport { Spot, Viewport }

// style.css has some of these colors too, under the same names.
pub table Ink | rgb: Str {
  white       | "255 255 255"
  line        | "176 212 255"
  mist        | "196 228 255"
  floor       | "14 52 112"
  yellow      | "255 217 102"
  orange      | "255 168 64"
  red         | "255 138 122"
  green       | "134 239 182"
  lilac       | "233 190 255"
}

pub fn Ink.color(self, opacity: F64) -> Text { "rgb({@rgb} / {opacity.to_fixed(3)})" }

pub data Pen { context: CanvasRenderingContext2D, viewport: Viewport }

// Wipes the canvas, and gives it as many pixels as it has on the screen.
pub fn Pen.on_clean(canvas: HTMLCanvasElement, viewport: Viewport) -> Pen? {
  ratio = min(window.device_pixel_ratio, 2.0)
  (width, height) = (viewport.size * ratio).rounded()
  if canvas.width != width { canvas.width = width }
  if canvas.height != height { canvas.height = height }

  context = try canvas.get_context("2d")
  context.reset_transform()
  context.clear_rect(0, 0, canvas.width, canvas.height)
  context.scale(ratio, ratio)
  context.translate(viewport.origin.x, viewport.origin.y)
  context.scale(viewport.scale, viewport.scale)
  if viewport.is_turned { context.rotate(-tau / 4.0) }
  context.line_join = :round
  Pen { context, viewport }
}

pub fn Pen.pixels(self, count: F64) -> F64 { count / @viewport.scale }

// Each of these shapes begins a new path, which `stroke` and `fill` then ink.
pub fn Pen.path(self, points: [Spot]) -> Pen {
  @context.begin_path()
  for point in points { @context.line_to(point.x, point.y) }
  self
}

pub fn Pen.arc(self, center: Spot, radius: F64, from: F64, to: F64) -> Pen {
  @context.begin_path()
  @context.arc(center.x, center.y, radius, from, to)
  self
}

pub fn Pen.circle(self, center: Spot, radius: F64) -> Pen { @arc(center, radius, 0.0, tau) }

pub fn Pen.oval(self, x: F64, y: F64, half_length: F64, half_width: F64) -> Pen {
  @context.begin_path()
  @context.ellipse(x, y, half_length, half_width, 0, 0, tau)
  self
}

pub fn Pen.box(self, west: Int, north: Int, length: Int, width: Int) -> Pen {
  @context.begin_path()
  @context.rect(west, north, length, width)
  self
}

pub fn Pen.rect(self, rect: Rect, inset: Int = 0) -> Pen {
  (length, width) = (rect.east - rect.west, rect.south - rect.north)
  @box(rect.west + inset, rect.north + inset, length - 2 * inset, width - 2 * inset)
}

pub fn Pen.line(self, from_x: Int, from_y: Int, to_x: Int, to_y: Int) -> Pen {
  @path([Spot(F64(from_x), F64(from_y)), Spot(F64(to_x), F64(to_y))])
}

pub fn Pen.stroke(self, ink: Ink, opacity: F64 = 1.0, width: F64 = 1.0, dashes: [F64] = []) {
  @context.stroke_style = ink.color(opacity)
  @context.line_width = @pixels(width * (@viewport.scale / 0.33).clamp(0.6, 1.0))
  @context.set_line_dash(dashes.map(dash => @pixels(dash)))
  @context.stroke()
}

pub fn Pen.fill(self, ink: Ink, opacity: F64 = 1.0) {
  @context.fill_style = ink.color(opacity)
  @context.fill()
}

// Outlines the path, and hides whatever was behind it.
pub fn Pen.solid(self, ink: Ink, opacity: F64 = 1.0, width: F64 = 1.2) {
  @fill(:floor)
  @stroke(ink, opacity: opacity, width: width)
}

// Runs `draw` with its ink kept inside the path.
pub fn Pen.within(self, draw: fn()) {
  @context.save()
  @context.clip()
  draw()
  @context.restore()
}

// Runs `draw` with the origin moved to `place`, and the x axis turned to `angle`.
pub fn Pen.at(self, place: Spot, angle: F64, draw: fn()) {
  @context.save()
  @context.translate(place.x, place.y)
  @context.rotate(angle)
  draw()
  @context.restore()
}

pub table Hand | style: Str   | size: F64 | family: Str {
  stencil      | "400"        | 10.5      | "ui-monospace, Menlo, Consolas, monospace"
  script       | "italic 400" | 14.5      | "Georgia, 'Times New Roman', serif"
  shout        | "700"        | 17.0      | "ui-monospace, Menlo, Consolas, monospace"
}

// Lettering that never moves. It's kept as a value so that other lettering can keep clear of it.
pub data Label { text: Text, place: Spot, ink: Ink, opacity: F64 = 1.0, drop: F64 = 0.0 }

pub fn Pen.label(self, label: Label) {
  @letter(label.text, label.place, label.ink, opacity: label.opacity, drop: label.drop)
}

// How many pixels this lettering takes up. Measuring it leaves the pen writing in that hand.
pub fn Pen.size_of(self, text: Str, hand: Hand) -> Pixels {
  height = hand.size * (@viewport.scale / @viewport.zoom / 0.4).clamp(0.8, 1.3)
  @context.font = "{hand.style} {height.to_fixed(1)}px {hand.family}"
  Pixels(@context.measure_text(text).width + 8.0, height * if hand == :script { 1.4 } else { 1.1 })
}

// Lettering is upright however the plan is turned, and is nudged to stay on the canvas. It's
// centered on `place`, or `drop` pixels below it. What a closer view leaves out isn't lettered, or
// it would pile up along the edge.
pub fn Pen.letter(
  self,
  text: Str,
  place: Spot,
  ink: Ink,
  hand: Hand = :stencil,
  opacity: F64 = 1.0,
  drop: F64 = 0.0,
) {
  if @viewport.leaves_out(place) { return }
  size = @size_of(text, hand)
  @at(place, if @viewport.is_turned { tau / 4.0 } else { 0.0 }, () => {
    @context.scale(@pixels(1.0), @pixels(1.0))
    @context.text_align = :center
    @context.text_baseline = :middle

    pixel = @viewport.to_screen(place)
    Pixels { x, y } = @viewport.kept_in(pixel + Pixels(0.0, drop), size) - pixel

    // Handwriting comes and goes, so it's on a slip that hides any lines beneath it.
    if hand == :script {
      @context.fill_style = Ink.floor.color(0.92)
      @context.fill_rect(x - size.x / 2.0, y - size.y / 2.0, size.x, size.y)
    }

    @context.set_line_dash(List<F64>())
    @context.line_width = 3
    @context.stroke_style = Ink.floor.color(opacity * 0.85)
    @context.stroke_text(text, x, y)
    @context.fill_style = ink.color(opacity)
    @context.fill_text(text, x, y)
  })
}
