// Where the lettering that comes and goes is put, so that it hides no other, and no head or dial.
// Room is found in pixels, and a Layout then gives each place on the plan, where a pen draws.
import ../rules/geometry { Rect }
import ../rules/nave { Nave }
import ../rules/noises { Source }
import ../rules/notes { Note }
import ./captions { Caption }
import ./dial { Dial, Leader, needs_a_stand_in, stand_in_size }
import ./masonry { wall_thickness }
import ./pen { Hand }
import ./people
import ./pixels { Patch, Pixels }
import ./plan
import ./space { Space }
import ./viewport { Spot, Viewport }

const head_radius_cm = 30.0

// A caption is wanted this far from its source, or else in the side aisle, just inside the wall.
// On a turned plan it's wanted beyond the walls, this far from the middle of the aisle.
const caption_from_source_cm = 92.0
const caption_from_wall_cm = 28
const turned_margin_cm = 750.0

// A tag is a circle this wide, and takes up a pixel more all round.
pub const tag_pixels = 18.0
const tag_size = Pixels.square(tag_pixels + 2.0)

// A tag is wanted this far out from the floor's edge, or on a small plan far enough to clear it.
// The remark goes farther out again.
const tag_from_floor_cm = 78.0
const tag_from_floor_pixels = tag_pixels * 0.75
const remark_from_tag_cm = 118.0

// There's a caption for each source, a tag for each note, and the latest note's remark. A source
// whose dial a closer view leaves out also has a stand-in, at the edge.
pub data Layout {
  fit: Viewport,
  stand_ins: Map<Source, Spot>,
  captions: Map<Source, Spot>,
  tags: List<Spot>,
  remark: Spot?,
}

// A source keeps its caption's room while it's quiet, and the rest are placed in the order that
// they appear. So nothing moves once it's been lettered.
pub fn Layout.new(
  fit: Viewport,
  nave: Nave,
  notes: [Note],
  size_of: fn(Str, Hand) -> Pixels,
) -> Layout {
  var space = fixtures(fit, nave, size_of)
  stand_ins = place_stand_ins(edit space, fit, nave)
  captions = place_captions(edit space, fit, nave, stand_ins, size_of)

  // The draftsman writes outside the walls.
  space.add(fit.patch_of(whole_floor(nave)))
  tags = place_tags(edit space, fit, nave, notes)
  remark = place_remark(space, fit, notes, tags, size_of)
  Layout { fit, stand_ins, captions, tags, remark }
}

// A closer view is laid out for where its glide ends, and `view` is where it has got to. Meanwhile
// a stand-in and its caption keep still on the screen.
pub fn Layout.caption_of(self, source: Source, view: Viewport) -> Spot {
  place = @captions.get(source) else panic("that source is from another nave")
  if @stand_ins.has(source) { return @kept_still(place, view) }
  if view.leaves_out(place) { view.nudged_in(place, Pixels.square(2.0)) } else { place }
}

// A source that's still gliding into view has a stand-in too, though no room was kept for it.
pub fn Layout.stand_in_for(self, source: Source, view: Viewport) -> Spot? {
  if not needs_a_stand_in(source, view) { return none }
  place = @stand_ins.get(source) else return view.nudged_in(Spot.of(source.place), stand_in_size)
  @kept_still(place, view)
}

fn Layout.kept_still(self, place: Spot, view: Viewport) -> Spot {
  view.to_plan(@fit.to_screen(place))
}

// The line that joins a caption of this size to its dial.
pub fn Layout.leader_of(self, source: Source, size: Pixels, view: Viewport) -> Leader {
  dial_in_view(source, @stand_in_for(source, view), view)
    .leader_to(view.patch_in_view(@caption_of(source, view), size))
}

fn dial_in_view(source: Source, stand_in: Spot?, view: Viewport) -> Dial {
  place = stand_in else return Dial.of(source, view)
  Dial.stand_in(view.to_screen(place))
}

// What has to stay in sight.
fn fixtures(fit: Viewport, nave: Nave, size_of: fn(Str, Hand) -> Pixels) -> Space {
  var space = Space(fit.canvas())
  for label in plan.labels(fit, nave) + people.names(fit, nave) {
    if fit.leaves_out(label.place) { continue }
    (middle, size) =
      (fit.to_screen(label.place) + Pixels(0.0, label.drop), size_of(label.text, :stencil))
    space.add(Patch.around(fit.kept_in(middle, size), size))
  }

  for source in nave.sources() { space.add_dial(Dial.of(source, fit)) }
  for listener in nave.seating.listeners {
    space.add(Patch.around(fit.to_screen(Spot.of(listener.ear)), fit.across(head_radius_cm)))
  }

  space.add(fit.patch_of(nave.aisle()))

  // A caption may touch the marble, but not cut a gap in it.
  for wall in nave.walls {
    y = wall.from.y + wall_thickness / 2 * wall.from.y.sign()
    space.add(fit.patch_of(Rect { west: wall.from.x, north: y, east: wall.to.x, south: y }))
  }

  space
}

fn place_stand_ins(edit space: Space, fit: Viewport, nave: Nave) -> Map<Source, Spot> {
  var places = Map<Source, Spot>()
  for source in nave.sources() {
    if not needs_a_stand_in(source, fit) { continue }
    at_source = Spot.of(source.place)
    wanted = fit.patch_in_view(at_source, stand_in_size)
    nearby = space.room_near(wanted)
    found = nearby else space.room_off_the_dials(wanted)
    place = found.map(patch => middle_of(patch, fit)) else fit.nudged_in(at_source, stand_in_size)
    space.add_dial(dial_in_view(source, place, fit), found: nearby)
    places[source] = place
  }

  places
}

fn place_captions(
  edit space: Space,
  fit: Viewport,
  nave: Nave,
  stand_ins: Map<Source, Spot>,
  size_of: fn(Str, Hand) -> Pixels,
) -> Map<Source, Spot> {
  var wanted = List<Caption>()
  for source in nave.sources() {
    // The outburst is lettered where its warning was.
    (warning, outburst) =
      (size_of(source.noise.warning, :script), size_of(source.noise.outburst, :shout))
    size = Pixels(max(warning.x, outburst.x), max(warning.y, outburst.y))
    stand_in = stand_ins.get(source)
    patch = fit.patch_in_view(stand_in else caption_place(source, fit, nave), size)
    wanted.push(Caption { source, dial: dial_in_view(source, stand_in, fit), patch })
  }

  placed = captions.place(wanted, space)
  for caption in placed { space.add(caption.patch) }
  Map.of(placed, caption => (caption.source, middle_of(caption.patch, fit)))
}

// A caption mustn't hide anyone, so it goes in the side aisle, or in the margin of a turned plan.
fn caption_place(source: Source, fit: Viewport, nave: Nave) -> Spot {
  Spot { x, y } = Spot.of(source.place)
  side = side_of(source.place.y)
  if fit.is_turned {
    return Spot(x + caption_from_source_cm, side * turned_margin_cm)
  }

  if 0 < source.place.x <= nave.goal().east {
    return Spot(x, side * F64(nave.half_width() - caption_from_wall_cm))
  }

  Spot(x, y + side * caption_from_source_cm)
}

// A tag that's out of view, or has no room, stays where it's wanted.
fn place_tags(edit space: Space, fit: Viewport, nave: Nave, notes: [Note]) -> List<Spot> {
  from_aisle = F64(nave.half_width()) + max(tag_from_floor_cm, tag_from_floor_pixels / fit.scale)
  var tags = List<Spot>()
  for note in notes {
    ear = note.mistake.listener.ear
    wanted = Spot(F64(ear.x), side_of(ear.y) * from_aisle)
    if not fit.leaves_out(wanted)
        and space.room_near(fit.patch_in_view(wanted, tag_size)) is some(patch) {
      space.add(patch)
      tags.push(middle_of(patch, fit))
    } else {
      tags.push(wanted)
    }
  }

  tags
}

// The title block has the remark anyway, so it's left off a turned plan, which has no margin to
// write in, and off any that has no room.
fn place_remark(
  space: Space,
  fit: Viewport,
  notes: [Note],
  tags: [Spot],
  size_of: fn(Str, Hand) -> Pixels,
) -> Spot? {
  (latest, tag) = (try notes.last(), try tags.last())
  if fit.is_turned or fit.leaves_out(tag) { return none }
  wanted = tag + Spot(0.0, side_of(latest.mistake.listener.ear.y) * remark_from_tag_cm)
  middle_of(try space.room_near(fit.patch_in_view(wanted, size_of(latest.remark, :script))), fit)
}

fn whole_floor(nave: Nave) -> Rect {
  half = nave.half_width()
  Rect { west: 0, north: -half, east: nave.chancel_x() + half, south: half }
}

// This is -1 north of the middle of the aisle, and otherwise 1.
fn side_of(y: Int) -> F64 {
  if y < 0 { -1.0 } else { 1.0 }
}

fn middle_of(patch: Patch, fit: Viewport) -> Spot { fit.to_plan(patch.middle()) }
