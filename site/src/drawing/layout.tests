import ../rules/hearing { Arrival, squeak }
import ../rules/seating { Listener }
import ../rules/sheets { Sheet }

// The plan's canvas, in windows of 1280 by 800 and 390 by 800.
const canvases = [(1252.0, 538.0), (390.0, 584.0)]

// This stands in for the fonts, which test/lettering.py has. It's a little wider than they are.
fn guess_size(fit: Viewport, text: Str, hand: Hand) -> Spot {
  height = hand.size * (fit.scale / 0.4).clamp(0.8, 1.3)
  shape = if hand == :script { Spot(0.55, 1.4) } else { Spot(0.62, 1.1) }
  Spot(F64(text.char_count()) * shape.x * height + 8.0, shape.y * height)
}

fn note_against(listener: Listener, number: Int) -> Note {
  wave = squeak(listener.ear, 100, 0)
  mistake = Arrival { listener, wave, at: 0, loudness: 610, is_noticed: true }
  Note { number, mistake, finding: "", remark: "Angle of incidence equals angle of disgrace." }
}

data Patch { middle: Spot, size: Spot }

// Room is found in whole pixels, so two edges may share one.
fn are_apart(a: Patch, b: Patch) -> Bool {
  (gap, needed) = (a.middle - b.middle, (a.size + b.size) / 2.0)
  gap.x.abs() > needed.x - 1.0 or gap.y.abs() > needed.y - 1.0
}

fn expect_room_for(nave: Nave, fit: Viewport, witnesses: [Listener]) {
  notes = List.filled_by(witnesses.size, i => note_against(witnesses[i], i + 1))
  places = Layout(fit, nave, notes, (text, hand) => guess_size(fit, text, hand))

  // The latest note moves nothing.
  before = Layout(fit, nave, notes[..notes.size - 1], (text, hand) => guess_size(fit, text, hand))
  expect before.captions == places.captions and before.tags == places.tags[..notes.size - 1]

  var fixed = (plan.labels(fit, nave) + people.names(fit, nave)).map(label => {
    size = guess_size(fit, label.text, :stencil)
    Patch { middle: fit.kept_in(fit.to_screen(label.place) + Spot(0.0, label.drop), size), size }
  })

  heads = nave.seating.listeners.map(listener => (listener.ear, 56.0))
  for (place, across) in heads + nave.cues.map(cue => (cue.place, 116.0)) {
    fixed.push(Patch {
      middle: fit.to_screen(Spot.of(place)),
      size: Spot(across, across) * fit.scale,
    })
  }

  var placed =
    places.captions.map((source, place) => (place, guess_size(fit, source.0.omen, :script)))
  for tag in places.tags { placed.push((tag, Spot(18.0, 18.0))) }
  expect (places.remark is none) == fit.is_turned
  if places.remark is some(place) {
    placed.push((place, guess_size(fit, notes[0].remark, :script)))
  }

  for (place, size) in placed {
    patch = Patch { middle: fit.to_screen(place), size }
    expect (fit.kept_in(patch.middle, size) - patch.middle).length() < 1.0
    expect fixed.filter(other => not are_apart(patch, other)) == []
    fixed.push(patch)
  }
}

test "there's room for five notes against anyone, on a laptop and on a phone" {
  set_time_limit(120s)
  (nave, (width, height)) = (each(Sheet.all).nave(), each(canvases))
  for listener in nave.seating.listeners {
    expect_room_for(nave, Viewport(nave, width, height), [listener; 5])
  }
}

test "there's room for a remark that's hemmed in both along the margin and across it" {
  nave = Sheet.cathedral.nave()
  witnesses = [7, 18, 18, 18].map(i => nave.seating.listeners[i])
  expect_room_for(nave, Viewport(nave, 1252.0, 538.0), witnesses)
}

test "there's room for notes against any four people" (sheet: Sheet, picks: [u8; 4]) {
  set_time_limit(120s)
  nave = sheet.nave()
  witnesses = picks.map(pick => nave.seating.listeners[Int(pick) % nave.seating.listeners.size])
  for (width, height) in canvases {
    expect_room_for(nave, Viewport(nave, width, height), witnesses)
  }
}

type Pixels = Int where 0 <= it <= 3000

test "on a canvas of any size, every warning has its caption and every note its tag" (
  sheet: Sheet,
  width: Pixels,
  height: Pixels,
) {
  set_time_limit(120s)
  nave = sheet.nave()
  fit = Viewport(nave, F64(width), F64(height))
  notes = List.filled_by(5, i => note_against(nave.seating.listeners[0], i + 1))
  places = Layout(fit, nave, notes, (text, hand) => guess_size(fit, text, hand))
  expect places.tags.size == 5 and nave.cues.all(cue => places.captions.has((cue.noise, cue.place)))
}
