import ../rules/sheets { Sheet }

type Side = Int where 200 <= it <= 3000

test "on any screen, every noise is in view, and pointing at it finds it" (
  sheet: Sheet,
  width: Side,
  height: Side,
) {
  viewport = Viewport(sheet.nave(), F64(width), F64(height))
  for cue in sheet.nave().cues {
    pixel = viewport.to_screen(Spot.of(cue.place))
    expect 0.0 < pixel.x < F64(width) and 0.0 < pixel.y < F64(height)
    expect viewport.to_plan(pixel).rounded() == cue.place
  }
}

test "on any screen, the whole of every dial and every head is in view" (
  sheet: Sheet,
  width: Side,
  height: Side,
) {
  nave = sheet.nave()
  viewport = Viewport(nave, F64(width), F64(height))
  for place in nave.cues.map(cue => cue.place) + nave.seating.listeners.map(it => it.ear) {
    for corner in [Point(-70, -70), Point(70, 70)] {
      pixel = viewport.to_screen(Spot.of(place.plus(corner)))
      expect 0.0 < pixel.x < F64(width) and 0.0 < pixel.y < F64(height)
    }
  }
}

type Along = Int where 60 <= it <= 2040

test "on any screen, a closer view is twice as large, and has every footprint in it" (
  sheet: Sheet,
  width: Side,
  height: Side,
  foot_x: Along,
) {
  whole = Viewport(sheet.nave(), F64(width), F64(height))
  center = Point(foot_x + 150, 0)
  near = whole.closer(center)
  for offset in [Point(0, -90), Point(0, 90), Point(-300, -90), Point(-300, 90)] {
    place = center.plus(offset)
    pixel = near.to_screen(Spot.of(place))
    from_center = whole.to_screen(Spot.of(place)) - whole.to_screen(Spot.of(center))
    expect (pixel - whole.size / 2.0 - from_center * 2.0).length() < 0.001
    expect 0.0 < pixel.x < F64(width) and 0.0 < pixel.y < F64(height)
    expect near.to_plan(pixel).rounded() == place
  }
}
