// Where the lettering that comes and goes is put, so that it hides no other, and no head or dial.
import ../rules/geometry { Point, Rect }
import ../rules/nave { Nave }
import ../rules/noises { Source }
import ../rules/notes { Note }
import ./captions { Caption, Dial, Leader }
import ./pen { Hand }
import ./people
import ./pixels { Patch, Pixels }
import ./plan
import ./room
import ./viewport { Spot, Viewport }

pub const dial_radius = 58.0
pub const tag_pixels = 18.0

// A source's stand-in has a dial of this radius, and needs this much room with its arrow.
pub const stand_in_pixels = 12.0
const stand_in_size = Pixels.square(42.0)

const head_radius = 30.0
const caption_gap = 92.0
const margin_y = 750.0

// There's a caption for each source, a tag for each note, and the latest note's remark. A source
// whose dial a closer view leaves out also has a stand-in, at the edge.
pub data Layout {
  fit: Viewport,
  stand_ins: Map<Source, Spot>,
  captions: Map<Source, Spot>,
  tags: List<Spot>,
  remark: Spot?,
}

// A source keeps its caption's room while it's quiet, and the rest are placed in the order that
// they appear. So nothing moves once it's been lettered.
pub fn Layout.new(
  fit: Viewport,
  nave: Nave,
  notes: [Note],
  size_of: fn(Str, Hand) -> Pixels,
) -> Layout {
  var taken = fixtures(fit, nave, size_of)
  var dials = dial_patches(fit, nave), stand_ins = Map<Source, Spot>()
  for source in nave.sources() {
    if not is_left_out(fit, source) { continue }
    place = take_room(edit taken, fit, Spot.of(source.place), stand_in_size)
      else squeeze_in(edit taken, dials, fit, Spot.of(source.place), stand_in_size)
    dials.push(Patch.around(fit.to_screen(place), stand_in_size))
    stand_ins[source] = place
  }

  var unplaced = List<Caption>()
  for source in nave.sources() {
    (warning, outburst) =
      (size_of(source.noise.warning, :script), size_of(source.noise.outburst, :shout))
    size = Pixels(max(warning.x, outburst.x), max(warning.y, outburst.y))
    wanted = stand_ins.get(source) else caption_place(fit, nave, source.place)
    dial = dial_in_view(fit, source, stand_ins.get(source))
    unplaced.push(Caption { source, dial, patch: fit.patch_in_view(wanted, size) })
  }

  placed = captions.place(unplaced, taken, dials, fit.canvas())
  taken.extend(placed.map(caption => caption.patch))

  // The draftsman writes outside the walls.
  half = nave.half_width()
  taken.push(fit.patch_of(Rect {
    west: 0,
    north: -half,
    east: nave.chancel_x() + half,
    south: half,
  }))

  var tags = List<Spot>(), remark: Spot? = none
  for note in notes {
    ear = Spot.of(note.mistake.listener.ear)
    outward = Spot(0.0, if ear.y < 0.0 { -1.0 } else { 1.0 })
    wanted = Spot(ear.x, 0.0) + outward * (F64(half) + max(78.0, tag_pixels * 0.75 / fit.scale))
    if fit.leaves_out(wanted) {
      tags.push(wanted)
      continue
    }

    tag = settle(edit taken, fit, wanted, Pixels.square(tag_pixels + 2.0))
    tags.push(tag)

    // A turned plan has no margin to write in, and the title block has the remark anyway.
    if note.number == notes.size and not fit.is_turned {
      remark = take_room(edit taken, fit, tag + outward * 118.0, size_of(note.remark, :script))
    }
  }

  middles = Map.of(placed, caption => (caption.source, fit.to_plan(caption.patch.middle())))
  Layout { fit, stand_ins, captions: middles, tags, remark }
}

// A closer view is laid out for where its glide ends, and `view` is where it has got to. Meanwhile
// a stand-in and its caption keep still on the screen.
pub fn Layout.caption_of(self, source: Source, view: Viewport) -> Spot {
  place = @captions.get(source) else panic("that source is from another nave")
  if @stand_ins.has(source) { return view.to_plan(@fit.to_screen(place)) }
  if view.leaves_out(place) { view.nudged_in(place, Pixels.square(2.0)) } else { place }
}

// A source that's still gliding into view has a stand-in too, though no room was kept for it.
pub fn Layout.stand_in_for(self, source: Source, view: Viewport) -> Spot? {
  if not is_left_out(view, source) { return none }
  place = @stand_ins.get(source) else return view.nudged_in(Spot.of(source.place), stand_in_size)
  view.to_plan(@fit.to_screen(place))
}

// Where on the screen a line joins a caption, which is `size` pixels across, to its dial.
pub fn Layout.leader_of(self, source: Source, size: Pixels, view: Viewport) -> Leader {
  dial_in_view(view, source, @stand_in_for(source, view))
    .leader_to(view.patch_in_view(@caption_of(source, view), size))
}

fn dial_in_view(view: Viewport, source: Source, stand_in: Spot?) -> Dial {
  place = stand_in else return Dial {
    middle: view.to_screen(Spot.of(source.place)),
    radius: dial_radius * view.scale,
  }

  Dial { middle: view.to_screen(place), radius: stand_in_pixels }
}

fn is_left_out(view: Viewport, source: Source) -> Bool {
  view.leaves_out(Spot.of(source.place), radius: dial_radius + 2.0 / view.scale)
}

// What has to stay in sight.
fn fixtures(fit: Viewport, nave: Nave, size_of: fn(Str, Hand) -> Pixels) -> List<Patch> {
  var taken = List<Patch>()
  for label in plan.labels(fit, nave) + people.names(fit, nave) {
    if fit.leaves_out(label.place) { continue }
    size = size_of(label.text, :stencil)
    taken.push(
      Patch.around(fit.kept_in(fit.to_screen(label.place) + Pixels(0.0, label.drop), size), size)
    )
  }

  taken.append(dial_patches(fit, nave))
  for listener in nave.seating.listeners { taken.push(round(fit, listener.ear, head_radius)) }
  taken.push(fit.patch_of(nave.aisle()))

  // A caption may touch the marble, but not cut a gap in it.
  for wall in nave.walls {
    y = wall.from.y + 15 * wall.from.y.sign()
    taken.push(fit.patch_of(Rect { west: wall.from.x, north: y, east: wall.to.x, south: y }))
  }

  taken
}

fn dial_patches(fit: Viewport, nave: Nave) -> List<Patch> {
  var patches = List<Patch>()
  for source in nave.sources() {
    patches.push(round(fit, source.place, dial_radius + 2.0 / fit.scale))
  }

  patches
}

// A caption mustn't hide anyone, so it goes in the side aisle, or in the margin of a turned plan.
fn caption_place(fit: Viewport, nave: Nave, source: Point) -> Spot {
  (x, side) = (F64(source.x), if source.y < 0 { -1.0 } else { 1.0 })
  if fit.is_turned { return Spot(x + caption_gap, side * margin_y) }
  if 0 < source.x <= nave.goal().east { return Spot(x, side * F64(nave.half_width() - 28)) }
  Spot(x, F64(source.y) + side * caption_gap)
}

// A window may be too small to have room for a tag or a stand-in, which is then drawn anyway.
fn settle(edit taken: List<Patch>, fit: Viewport, wanted: Spot, size: Pixels) -> Spot {
  take_room(edit taken, fit, wanted, size) else wanted
}

// With no room among the heads, a stand-in is still in view, and keeps clear of the other dials.
fn squeeze_in(
  edit taken: List<Patch>,
  dials: [Patch],
  fit: Viewport,
  wanted: Spot,
  size: Pixels,
) -> Spot {
  var avoided = dials.list()
  place = settle(edit avoided, fit, fit.nudged_in(wanted, size), size)
  taken.push(Patch.around(fit.to_screen(place), size))
  place
}

fn take_room(edit taken: List<Patch>, fit: Viewport, wanted: Spot, size: Pixels) -> Spot? {
  found = try room.find(fit.patch_in_view(wanted, size), taken, fit.canvas())
  taken.push(found)
  fit.to_plan(found.middle())
}

fn round(fit: Viewport, center: Point, radius: F64) -> Patch {
  Patch.around(fit.to_screen(Spot.of(center)), fit.across(radius))
}
