import ../rules/geometry { Point }
import ../rules/hearing { Arrival, squeak }
import ../rules/seating { Listener }
import ../rules/sheets { Sheet }

// The plan's canvas, in windows of 1280 by 800 and 390 by 800.
const canvases = [(1252.0, 538.0), (390.0, 584.0)]

// This stands in for the fonts, which test/lettering.py has. It's a little wider than they are.
fn guess_size(fit: Viewport, text: Str, hand: Hand) -> Pixels {
  height = hand.size * (fit.scale / fit.zoom / 0.4).clamp(0.8, 1.3)
  shape = if hand == :script { Pixels(0.55, 1.4) } else { Pixels(0.62, 1.1) }
  Pixels(F64(text.char_count()) * shape.x * height + 8.0, shape.y * height)
}

fn layout_of(nave: Nave, fit: Viewport, notes: [Note] = []) -> Layout {
  Layout(fit, nave, notes, (text, hand) => guess_size(fit, text, hand))
}

fn note_against(listener: Listener, number: Int) -> Note {
  wave = squeak(listener.ear, 100, 0)
  mistake = Arrival { listener, wave, at: 0, loudness: 610, is_noticed: true }
  Note { number, mistake, finding: "", remark: "Angle of incidence equals angle of disgrace." }
}

// Unlike a Patch, this isn't rounded, and shares no code with the layout.
data Outline { middle: Pixels, size: Pixels }

// Room is found in whole pixels, so two edges may share one.
fn are_apart(a: Outline, b: Outline) -> Bool {
  (gap, needed) = (a.middle - b.middle, (a.size + b.size) / 2.0)
  gap.x.abs() > needed.x - 1.0 or gap.y.abs() > needed.y - 1.0
}

fn expect_room_for(nave: Nave, fit: Viewport, witnesses: [Listener]) {
  notes = List.filled_by(witnesses.size, i => note_against(witnesses[i], i + 1))
  places = layout_of(nave, fit, notes: notes)

  // The latest note moves nothing.
  before = layout_of(nave, fit, notes: notes[..notes.size - 1])
  expect before.captions == places.captions and before.tags == places.tags[..notes.size - 1]

  var fixed = (plan.labels(fit, nave) + people.names(fit, nave)).map(label => {
    size = guess_size(fit, label.text, :stencil)
    Outline {
      middle: fit.kept_in(fit.to_screen(label.place) + Pixels(0.0, label.drop), size),
      size,
    }
  })

  heads = nave.seating.listeners.map(listener => (listener.ear, 56.0))
  for (place, across) in heads + nave.cues.map(cue => (cue.place, 116.0)) {
    fixed.push(Outline {
      middle: fit.to_screen(Spot.of(place)),
      size: Pixels(across, across) * fit.scale,
    })
  }

  var placed =
    places.captions.map((source, place) => (place, guess_size(fit, source.noise.warning, :script)))
  for tag in places.tags { placed.push((tag, Pixels(18.0, 18.0))) }
  expect (places.remark is none) == fit.is_turned
  if places.remark is some(place) {
    placed.push((place, guess_size(fit, notes[0].remark, :script)))
  }

  for (place, size) in placed {
    outline = Outline { middle: fit.to_screen(place), size }
    expect (fit.kept_in(outline.middle, size) - outline.middle).length() < 1.0
    expect fixed.filter(other => not are_apart(outline, other)) == []
    fixed.push(outline)
  }
}

test "there's room for five notes against anyone, on a laptop and on a phone" {
  set_time_limit(120s)
  (nave, (width, height)) = (each(Sheet.all).nave(), each(canvases))
  for listener in nave.seating.listeners {
    expect_room_for(nave, Viewport(nave, width, height), [listener; 5])
  }
}

test "there's room for a remark that's hemmed in both along the margin and across it" {
  nave = Sheet.cathedral.nave()
  witnesses = [7, 18, 18, 18].map(i => nave.seating.listeners[i])
  expect_room_for(nave, Viewport(nave, 1252.0, 538.0), witnesses)
}

test "there's room for notes against any four people" (sheet: Sheet, picks: [u8; 4]) {
  set_time_limit(120s)
  nave = sheet.nave()
  witnesses = picks.map(pick => nave.seating.listeners[Int(pick) % nave.seating.listeners.size])
  for (width, height) in canvases {
    expect_room_for(nave, Viewport(nave, width, height), witnesses)
  }
}

type AnySide = Int where 0 <= it <= 3000

test "on a canvas of any size, every warning has its caption and every note its tag" (
  sheet: Sheet,
  width: AnySide,
  height: AnySide,
) {
  set_time_limit(120s)
  nave = sheet.nave()
  fit = Viewport(nave, F64(width), F64(height))
  notes = List.filled_by(5, i => note_against(nave.seating.listeners[0], i + 1))
  places = layout_of(nave, fit, notes: notes)
  expect places.tags.size == 5 and nave.cues.all(cue => places.captions.has(cue.source()))
}

fn outline_at(view: Viewport, place: Spot, across: F64) -> Outline {
  Outline { middle: view.to_screen(place), size: Pixels(across, across) }
}

// Room is found in whole pixels.
fn is_in_view(view: Viewport, outline: Outline) -> Bool {
  (view.kept_in(outline.middle, outline.size) - outline.middle).length() < 1.0
}

// The dial that a player would see, be it the source's own or its stand-in's.
fn dial_of(source: Source, places: Layout, view: Viewport) -> Outline {
  place = places.stand_in_for(source, view)
    else return outline_at(view, Spot.of(source.place), 116.0 * view.scale)
  outline_at(view, place, 40.0)
}

type Side = Int where 100 <= it <= 3000
type Along = Int where 210 <= it <= 2190
type Lag = Int where -150 <= it <= 150

test "in any closer view, even as it glides, every warning's dial and caption are in view" (
  sheet: Sheet,
  width: Side,
  height: Side,
  x: Along,
  lag: Lag,
) {
  set_time_limit(120s)
  whole = Viewport(sheet.nave(), F64(width), F64(height))
  (places, view) =
    (layout_of(sheet.nave(), whole.closer(Point(x, 0))), whole.closer(Point(x + lag, 0)))
  for cue in sheet.nave().cues {
    expect is_in_view(view, dial_of(cue.source(), places, view))
    expect not view.leaves_out(places.caption_of(cue.source(), view))
  }
}

test "in any view, even as it glides, a leader joins each caption to the dial that's in view" (
  sheet: Sheet,
  width: Side,
  height: Side,
  glide: (Along, Lag)?,
) {
  set_time_limit(120s)
  whole = Viewport(sheet.nave(), F64(width), F64(height))
  (fit, view) = match glide {
    some((x, lag)) => (whole.closer(Point(x, 0)), whole.closer(Point(x + lag, 0)))
    none => (whole, whole)
  }

  places = layout_of(sheet.nave(), fit)
  for cue in sheet.nave().cues {
    size = guess_size(view, cue.noise.warning, :script)
    leader = places.leader_of(cue.source(), size, view)
    radius = if places.stand_in_for(cue.source(), view) is none { 58.0 * view.scale } else { 12.0 }
    expect ((leader.from - dial_of(cue.source(), places, view).middle).length() - radius).abs()
      < 0.01
    caption = Outline {
      middle: view.kept_in(view.to_screen(places.caption_of(cue.source(), view)), size),
      size,
    }

    expect not are_apart(caption, Outline { middle: leader.to, size: Pixels(4.0, 4.0) })
  }
}

// The last is a 390 by 800 phone's during a walk, when the chart has taken its row.
const roomy_canvases = canvases.list() + [(390.0, 557.0)]

// These are the plan's canvas in the smallest windows, as a walk is taken and gone over.
const small_canvases = [
  (320.0, 322.0), (320.0, 240.0), (740.0, 196.0), (480.0, 152.0), (310.0, 152.0),
]

test "all the way up each aisle, no dial hides another, and none hides a head if there's room" {
  set_time_limit(5m)
  (nave, canvas) = (each(Sheet.all).nave(), each(roomy_canvases + small_canvases))
  for x in 210..=nave.aisle().east + 150 by 25 {
    fit = Viewport(nave, canvas.0, canvas.1).closer(Point(x, 0))
    places = layout_of(nave, fit)
    var dials = List<Outline>()
    for source in nave.sources() {
      dial = dial_of(source, places, fit)
      expect is_in_view(fit, dial) and dials.all(other => are_apart(dial, other))
      dials.push(dial)
    }

    if not roomy_canvases.has(canvas) { continue }
    var placed = places.stand_ins.map((_, place) => outline_at(fit, place, 40.0))
    for source, place in places.captions {
      placed.push(Outline {
        middle: fit.to_screen(place),
        size: guess_size(fit, source.noise.warning, :script),
      })
    }

    var fixed = nave.seating.listeners.map(it => outline_at(fit, Spot.of(it.ear), 56.0 * fit.scale))
    for outline in placed {
      expect is_in_view(fit, outline) and fixed.all(other => are_apart(outline, other))
      fixed.push(outline)
    }
  }
}
