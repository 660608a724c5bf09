import ../rules/sheets { Sheet }

type Pixels = Int where 200 <= it <= 3000

test "on any screen, every noise is in view, and pointing at it finds it" (
  sheet: Sheet,
  width: Pixels,
  height: Pixels,
) {
  viewport = Viewport(sheet.nave(), F64(width), F64(height))
  for cue in sheet.nave().cues {
    pixel = viewport.to_screen(Spot.of(cue.place))
    expect 0.0 < pixel.x < F64(width) and 0.0 < pixel.y < F64(height)
    expect viewport.to_plan(pixel).rounded() == cue.place
  }
}

test "on any screen, the whole of every dial and every head is in view" (
  sheet: Sheet,
  width: Pixels,
  height: Pixels,
) {
  nave = sheet.nave()
  viewport = Viewport(nave, F64(width), F64(height))
  for place in nave.cues.map(cue => cue.place) + nave.seating.listeners.map(it => it.ear) {
    for corner in [Point(-70, -70), Point(70, 70)] {
      pixel = viewport.to_screen(Spot.of(place.plus(corner)))
      expect 0.0 < pixel.x < F64(width) and 0.0 < pixel.y < F64(height)
    }
  }
}
