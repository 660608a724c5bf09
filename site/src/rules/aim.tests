import ./sheets { Sheet }

// Its grate runs from x = 830 to x = 920.
const parish = Sheet.parish.nave()

test "a footprint goes to the pointer, or as far toward it as the leg has stretched" {
  foot = Point(200, 0)
  expect footprint(parish, foot, Point(260, 80), 150) == Point(260, 80)
  expect footprint(parish, foot, Point(260, 80), 50) == Point(230, 40)
  expect footprint(parish, foot, Point(2000, 0), 150) == Point(350, 0)
  expect footprint(parish, foot, Point(500, 400), 150) == Point(290, 90)
}

test "there's no footprint on your own foot, or before the leg has stretched" {
  expect footprint(parish, Point(200, 0), Point(200, 0), 150) is none
  expect footprint(parish, Point(200, 0), Point(900, 0), 34) is none
}

test "a footprint stops short of the grate unless it can clear it" {
  expect footprint(parish, Point(750, 0), Point(2000, 0), 150) == Point(829, 0)
  expect footprint(parish, Point(829, 0), Point(2000, 0), 150) == Point(979, 0)
  expect footprint(parish, Point(829, 0), Point(900, 0), 150) is none
}

test "a whole stride needs a stretch of its own length, or more if it slides along the pews" {
  expect reach_for(parish, Point(200, 0), Point(260, 80)) == 100
  expect reach_for(parish, Point(750, 0), Point(2000, 0)) == 79

  // This one lands at (290, 90), which is only 127 cm away.
  expect reach_for(parish, Point(200, 0), Point(500, 400)) == 150
}
