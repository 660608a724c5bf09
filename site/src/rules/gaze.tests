import ./fixtures { chapel, stride }

test "the center glides after a step, forward or back, and slows as it gets there" {
  var walk = Walk(chapel())
  expect center(walk, 0) == Point(300, 0)
  stride(edit walk, 300, 700)
  expect [0, 50, 150, 250].map(age => center(walk, age).x) == [300, 354, 426, 450]
  stride(edit walk, 200, 2000)
  expect [0, 50, 150, 250].map(age => center(walk, age).x) == [450, 414, 366, 350]
}

test "the center keeps to the middle line when the foot leaves it" {
  var walk = Walk(chapel())
  walk.lift()
  walk.advance_to(700)
  walk.step_to(Point(230, -80))
  expect center(walk, glide_ms) == Point(380, 0)
}
