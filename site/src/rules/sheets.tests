import ./route

test "the search can't tiptoe down any aisle without cover" {
  nave = Sheet.all[each(0..6)].nave()
  expect route.find(Nave { ..nave, cues: [] }, leeway: 0) is none
}

test "every echoing wall is one of the nave's own walls" {
  nave = Sheet.all[each(0..6)].nave()
  expect nave.walls.all(wall => wall.from.y.abs() == nave.half_width())
}

test "no source, ear or foot is in line with a marble wall, which the echoes' proof leaves out" {
  nave = Sheet.all[each(0..6)].nave()
  places = nave.cues.map(cue => cue.place) + nave.seating.listeners.map(listener => listener.ear)
  for wall in nave.walls {
    expect wall.from.y == wall.to.y and wall.from.y.abs() > nave.aisle().south
    expect places.all(place => place.y != wall.from.y)
  }
}

test "nothing but the groom's stomach is in the air during the hush" {
  nave = Sheet.cathedral.nave()
  hush = nave.hush else panic("the last sheet has no hush")
  for cover in noises.covers_of(nave.cues, nave.walls) {
    for now in hush.from..hush.until by 100 {
      expect cover.cue.noise == :stomach or cover.wave.ring_at(now) is none
    }
  }
}

test "each source has a place to itself, so that no two share a dial" {
  nave = each(Sheet.all).nave()
  expect nave.cues.all(cue => nave.sources().has(cue.source()))
  expect nave.sources().size == Set.of(nave.cues.map(cue => cue.place)).size
}
