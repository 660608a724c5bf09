import test_tabs { TestColor, css, wait }
import ./player { Player, paused, slip_into }
import ./rules/geometry { Point }

with test_tabs

const line_and_moment = ".moment, .going-over p"

test "it's offered from your first step, and not in the draftsman's walk" {
  set_time_limit(120s)
  player = Player(:chapel, screen: :phone)
  for opener in ["Show me", "Restart"] {
    player.tab.click(opener)
    wait(1s)
    player.tab.press("g")
    expect not player.tab.is_visible("Go over it") and player.reading(line_and_moment) == ""
  }

  stage = player.tab.bounding_box(css("#stage"))
  player.stride(700ms)
  expect player.tab.is_visible("Go over it") and player.tab.bounding_box(css("#stage")) == stage
}

test "a step is gone over from when it was noticed, with its chances for 3 s either side" {
  set_time_limit(120s)
  player = slip_into(:chapel)
  player.full_strides([4500], 7000)
  player.tab.click("Lead lines")
  player.tab.click("Go over it")
  expect player.reading(line_and_moment)
    == "5.384 s | Step 1 was 0.8 s late. Silent from 3.0 s to 3.7 s."
  expect player.reading(".notes li span") == "Row 2: 0.4 s behind the cough."
  expect player.chances() == "Chances: from 2.944 s until 3.792 s, from 7.344 s until 7.500 s"
  expect player.on_the_chart(".chance") == [(14, 23), (58, 60)]
  expect player.on_the_chart(".mark")[0].0 == 30
  expect player.reading(".chart span") == "−3 s | Step 1 | +3 s"
}

test "the buttons choose a step and go to its landing, and the slider leaves the choice alone" {
  set_time_limit(120s)
  player = slip_into(:chapel, screen: :phone)
  tab = player.tab
  player.full_strides([3300, 4400], 6000)
  tab.press("g")
  second = "Step 2 was 3.3 s early. Silent from 7.7 s to 8.4 s."
  expect player.reading(".going-over p") == second and tab.is_disabled("Next step")
  tab.click("Previous step")
  expect player.reading(line_and_moment) == "3.300 s | Step 1 was silent."
  expect tab.is_disabled("Previous step")
  tab.press("right")
  expect player.reading(line_and_moment) == "3.400 s | Step 1 was silent."
  tab.press("end")
  tab.press("up")
  expect player.reading(line_and_moment) == "6.000 s | Step 1 was silent."
  tab.click("Next step")
  expect player.reading(line_and_moment) == "4.400 s | {second}"

  scale = tab.bounding_box(css(".scale"))
  tab.point_at(css(".scale"), scale.width * 4.4 / 6.0, 9.0)
  tab.pointer_down()
  tab.point_at(css(".scale"), scale.width / 2.0, 9.0)
  expect ((tab.value("Moment").to_int() else 0) - 3000).abs() < 40
  tab.point_at(css(".scale"), -9.0, 9.0)
  tab.pointer_up()
  tab.press("left")
  expect player.reading(line_and_moment) == "0.000 s | {second}"
}

// A band, a warning's dial, the squeak's ring, a footprint and the nose of someone in row 2.
fn scene(player: Player) -> (Text, List<TestColor>) {
  rings = [Point(720, -420), Point(300, 200)].map(place => player.color_at("#rings", place))
  figures = [Point(720, -515), Point(278, 0), Point(462, -181)].map(
    place => player.color_at("#figures", place)
  )
  (player.reading(".notes li, #clock, #to-go"), rings + figures)
}

test "the plan, the notes, the clock and the distance show each moment as it was" {
  set_time_limit(120s)
  player = slip_into(:chapel)
  player.tab.click("Lead lines")
  player.stride(700ms)

  // An aim at your own foot draws nothing.
  player.point_at(Point(300, 0))
  var scenes = List<(Int, (Text, List<TestColor>))>(), now = 700
  for moment in [1500, 2000, 2600, 5000] {
    wait(Duration.from_ms(moment - now))
    now = moment
    scenes.push((moment, scene(player)))
  }

  player.tab.press("g")
  for (moment, seen) in scenes {
    player.tab.type("Moment", "{moment}")
    wait(100ms)
    expect scene(player) == seen and scenes.count(other => other.1.1 == seen.1) == 1
  }

  player.tab.type("Moment", "699")
  wait(100ms)
  expect player.reading(".notes li, #clock, #to-go") == "60 s | 11.4 m"
  expect player.color_at("#figures", Point(278, 0)).a == 0
}

test "looking puts a foot back and changes nothing else, whatever is pressed, and ends paused" {
  set_time_limit(120s)
  player = slip_into(:chapel)
  tab = player.tab
  player.full_strides([700], 2000)
  tab.key_down("space")
  wait(1s)
  tab.press("g")
  tab.key_up("space")
  tab.type("Moment", "500")
  player.point_at(Point(200, 80))
  tab.pointer_down()
  wait(1s)
  tab.pointer_up()
  for key in ["space", "p", "g", "left"] { tab.press(key) }
  wait(1s)
  expect player.reading(".banner, .moment, #to-go") == "0.400 s | 11.4 m"

  if each(true, false) { tab.click("Close") } else { tab.press("escape") }
  wait(1s)
  expect player.reading(".banner, .notes li span, #clock, #to-go")
    == "{paused} | Row 2: no cover at all. | 57 s | 9.9 m"
  tab.press("space")
  player.step_by_keys()
  expect player.reading("#to-go") == "8.4 m"
}

test "going over a walk takes its stamp away, and Close brings it back" {
  set_time_limit(240s)
  player = slip_into(:chapel, screen: :phone)
  player.full_strides([56_000, 58_500], 62_000)
  player.tab.click("Go over it")
  wait(1s)
  expect player.reading(".stamp, .going-over p") == "Step 2 had no fair chance. Try another stride."
  expect player.tab.attribute("Moment", "max") == "60900"
  player.tab.click("Close")
  expect player.reading(".banner, .stamp, #clock") == "Revise and resubmit | 0 s"
  expect player.tab.is_focused("Try again")
}
