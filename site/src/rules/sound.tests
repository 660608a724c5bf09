const cough = Wave { center: Point(0, 0), start: 1000, length: 800, reach: 900 }
const north_wall = Wall { from: Point(100, -300), to: Point(400, -300) }

test "a wave takes two seconds to go five meters, and passes in its own length" {
  ear = Point(300, 400)
  expect cough.loudness_at(ear) == 400
  expect [2999, 3000, 3799, 3800].map(now => cough.is_washing_over(ear, now))
    == [false, true, true, false]
}

test "a ring opens, travels and dies at the wave's reach" {
  expect cough.ring_at(999) is none
  expect cough.ring_at(1400) is some(Ring { inner: 0, outer: 101, .. })
  expect cough.ring_at(3000) is some(Ring { inner: 301, outer: 501, .. })
  expect cough.ring_at(5000) is some(Ring { inner: 801, outer: 900, .. })
  expect cough.ring_at(5400) is none
}

test "an echo comes later and fainter, by way of the wall" {
  echo = cough.with_echoes([north_wall])[1]

  // It goes 375 cm to the wall at x = 225, and 375 cm back.
  expect echo.arrival_at(Point(450, 0)) == 4000
  expect echo.loudness_at(Point(450, 0)) == 150
  expect echo.loudness_at(Point(200, -350)) == 0
}

test "a wall across the nave echoes too" {
  echo = cough.with_echoes([Wall { from: Point(300, -50), to: Point(300, 50) }])[1]
  expect echo.loudness_at(Point(100, 0)) == 400
  expect echo.loudness_at(Point(100, 100)) == 0
}

type Along = Int where -200 <= it <= 700
type Across = Int where -299 <= it <= 300

test "an echo is heard just where a billiard ball could get to off the wall" (
  source_x: Along,
  source_y: Across,
  ear_x: Along,
  ear_y: Across,
) {
  loud = Wave { ..cough, center: Point(source_x, source_y), reach: 5000 }
  loudness = loud.with_echoes([north_wall])[1].loudness_at(Point(ear_x, ear_y))

  (out, back) = (F64(source_y + 300), F64(ear_y + 300))
  bounce = F64(source_x) + F64(ear_x - source_x) * out / (out + back)
  path = out.hypot(bounce - F64(source_x)) + back.hypot(F64(ear_x) - bounce)
  if 100.0 <= bounce <= 400.0 {
    expect (F64(5000 - loudness) - path).abs() < 1.0
  } else {
    expect loudness == 0
  }
}
