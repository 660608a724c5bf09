const cough = Cue { noise: :cough, place: Point(100, 0), at: 3000 }
const bell = Cue { noise: :bell, place: Point(0, 0), at: 4000 }

test "a warning lasts from two seconds before its sound until the sound starts" {
  expect warnings_at([bell, cough], 999).is_empty()
  expect warnings_at([bell, cough], 1000) == [cough]
  expect warnings_at([bell, cough], 2999) == [bell, cough]
  expect warnings_at([bell, cough], 3000) == [bell]
  expect warnings_at([bell, cough], 4000).is_empty()
}

test "each cue is heard directly, and off each wall" {
  wall = Wall { from: Point(0, 200), to: Point(500, 200) }
  expect covers_of([cough, bell], [wall]).map(cover => cover.wave.center)
    == [Point(100, 0), Point(100, 400), Point(0, 0), Point(0, 400)]
}
