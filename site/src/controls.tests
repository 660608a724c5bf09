import test_tabs { TestColor, css, wait }
import ./play { Fumble }
import ./player { Player, paused, slip_into }
import ./rules/geometry { Point }

with test_tabs

// The chapel's aisle is 11.35 m long, and what's left of it is rounded up.
test "the first press on the plan only slips in, and the second takes a stride" {
  player = Player(:chapel)
  wait(1500ms)
  player.stride(700ms)
  expect player.reading("#clock, #to-go") == "60 s | 11.4 m"
  player.stride(700ms)
  expect player.reading("#clock, #to-go") == "59 s | 9.9 m"
}

test "a stride stops at the pointer, a short hold falls short, and a click goes nowhere" {
  player = slip_into(:chapel)
  player.stride(50ms)
  expect player.reading(".banner, #to-go")
    == "Hold while the leg stretches, and then release. | 11.4 m"
  player.stride(200ms)
  expect player.reading(".banner, #to-go") == "10.9 m"
  player.point_at(Point(280, 0))
  player.tab.pointer_down()
  wait(1500ms)
  player.tab.pointer_up()
  expect player.reading("#to-go") == "10.1 m"
}

test "the hint for a short press goes after 3 s, and another such press brings it back" {
  player = slip_into(:chapel)
  wait(950ms)
  for _ in 0..2 {
    player.stride(50ms)
    wait(2900ms)
    expect player.reading(".banner").starts_with("Hold while the leg stretches")
    wait(200ms)
    expect player.reading(".banner") == ""
  }
}

// Returns the hint that it should get.
fn fumble(player: Player, how: Fumble) -> Text {
  (x, hint) = match how {
    :too_soon => (900, "Hold while the leg stretches, and then release.")
    :nowhere_to_go => (155, "There's no room for a step there. Aim farther, or to one side.")
  }

  player.point_at(Point(x, 0))
  player.tab.press("space")
  hint
}

type Interruption = nothing | pause | step | short_press | blocked_press

test "any hint lasts 3 s of the service from the latest fumble, or until a step" {
  set_time_limit(120s)
  player = slip_into(:chapel, screen: :phone)
  player.tab.set_frame_rate(10)
  var hint = fumble(player, each(Fumble.all)), left = 2s
  wait(1s)
  interruption = each(Interruption.all)
  match interruption {
    :nothing => {}
    :pause => {
      player.tab.press("p")
      wait(4s)
      player.tab.press("p")
    }
    :step => {
      player.stride(300ms)
      expect player.reading(".banner") == ""
      return
    }
    :short_press | :blocked_press => {
      hint = fumble(player, if interruption == :short_press { :too_soon } else { :nowhere_to_go })
      left = 3s
    }
  }

  wait(left - 100ms)
  expect player.reading(".banner") == hint
  wait(200ms)
  expect player.reading(".banner") == ""
}

test "a stride's squeak spreads from the new footprint" {
  player = slip_into(:chapel)
  player.stride(700ms)
  wait(800ms)
  expect [100, 200, 300].map(y => player.sees_ring_at(300, y)) == [false, true, false]
  expect player.color_at("#figures", Point(278, 0)) is TestColor { r: 255, g: 217, b: 102, .. }
}

test "the arrows aim, Space steps, and Escape puts the foot back" {
  player = slip_into(:chapel)
  tab = player.tab
  for key in ["right", "right", "right", "left"] { tab.press(key) }
  tab.key_down("space")
  wait(700ms)
  tab.press("escape")
  tab.key_repeat("space")
  wait(700ms)
  tab.key_up("space")
  expect player.reading("#to-go") == "11.4 m"

  player.step_by_keys()
  expect player.reading("#to-go") == "10.2 m"
}

test "a step onto your own foot is explained, and a right click puts a foot back" {
  player = slip_into(:chapel)
  player.point_at(Point(160, 0))
  player.step_by_keys()
  expect player.reading(".banner").starts_with("There's no room for a step there.")

  player.point_at(Point(900, 0))
  player.tab.key_down("space")
  wait(700ms)
  player.tab.right_click(css("#stage"))
  player.tab.key_up("space")
  expect player.reading("#to-go") == "11.4 m"
}

test "a finger drags the footprint, and neither a second finger nor a phone call takes the step" {
  player = slip_into(:chapel, screen: :phone)
  (tab, stage) = (player.tab, css("#stage"))
  tab.finger_down(stage, 60.0, 300.0)
  wait(700ms)
  tab.cancel_touch()
  tab.finger_down(stage, 60.0, 300.0)
  tab.finger_move(stage, 60.0, 290.0)
  wait(700ms)
  tab.finger_down(stage, 250.0, 200.0, finger: 2)
  tab.finger_up(finger: 2)
  expect player.reading("#to-go") == "11.4 m"
  tab.finger_up()
  expect player.reading("#to-go") == "10.3 m"
}

// The stride is 110 cm, and 15 m are left.
test "a finger drags the footprint a centimeter for each pixel, however slowly" {
  player = slip_into(:minster, screen: :phone)
  (tab, stage, moves) = (player.tab, css("#stage"), each(1, 10))
  tab.finger_down(stage, 60.0, 300.0)
  for move in 1..=moves { tab.finger_move(stage, 60.0, 300.0 - F64(move * 10 / moves)) }
  wait(700ms)
  tab.finger_up()
  expect player.reading("#to-go") == "15.0 m"
}

test "a press on the plan takes over from the draftsman, who always has a foot in the air" {
  player = Player(:chapel)
  player.tab.click("Show me")
  wait(3s)
  player.stride(100ms)
  expect player.reading(".banner, #clock, #to-go") == "60 s | 11.4 m"
}

type Press = mouse | finger | space_bar

fn press_the_plan(player: Player, press: Press) {
  match press {
    :mouse => player.tab.click(css("#figures"))
    :finger => player.tab.tap(css("#figures"))
    :space_bar => player.tab.press_in(css("#stage"), "space")
  }
}

test "whatever is going on, any press ends a pause, and then makes the walk yours" {
  set_time_limit(120s)
  (opener, press) = (each("Sheet 1", "Show me", "Slip in"), each(Press.all))
  player = Player(:chapel)
  player.tab.click(opener)
  wait(1500ms)
  before = player.reading(".banner, .invitation, #clock, #to-go")

  player.tab.click("Pause")
  expect player.reading(".banner") == paused
  press_the_plan(player, press)
  expect player.reading(".banner, .invitation, #clock, #to-go") == before

  press_the_plan(player, press)
  player.stride(700ms)
  expect player.reading(".banner, .invitation, #to-go") == "9.9 m"
}

// The first step on sheet 4 is taken at 0.7 s, and this returns at 2 s.
fn one_step_in() -> Player {
  player = slip_into(:minster)
  player.tab.set_frame_rate(10)
  player.step_by_keys()
  wait(1300ms)
  expect player.reading("#to-go") == "15.1 m"
  player
}

test "Space steps after a click on the notes, the title, the clock or the sheet's number" {
  set_time_limit(120s)
  player = one_step_in()
  player.tab.click(each(css(".notes"), css("h1"), css("#clock"), "Sheet 4"))
  player.step_by_keys(hold: 1s)
  expect player.reading("#to-go") == "14.1 m"
}

test "an arrow aims after a click on the sheet's number, and opens the next if Tab led there" {
  set_time_limit(120s)
  player = one_step_in()
  player.tab.click("Sheet 4")
  player.tab.press("right")
  player.step_by_keys(hold: 1s)
  expect player.reading(".brief h2, #to-go") == "Sodbury Minster | 14.0 m"

  for _ in 0..7 { player.tab.press("shift+tab") }
  expect player.tab.is_focused("Sheet 4")
  player.tab.press("right")
  expect player.reading(".brief h2") == "The Basilica of All Aunts"
}

test "a click on another sheet's number ends the walk, and leaves the arrows to the numbers" {
  player = one_step_in()
  player.tab.click("Sheet 2")
  player.tab.press("right")
  expect player.reading(".brief h2") == "Much Dripping Abbey"
}

test "one Escape puts the foot back while a tip is showing" {
  set_time_limit(120s)
  player = slip_into(:minster)
  (tab, tool) = (player.tab, each("Closer", "Lead lines"))
  tab.key_down("space")
  tab.press("right")
  tab.hover(tool)
  wait(500ms)
  expect player.reading("[role=tooltip]").starts_with(tool)
  tab.press("escape")
  wait(200ms)
  tab.key_up("space")
  wait(1300ms)
  expect player.reading("[role=tooltip], .notes li, #to-go") == "16.1 m"
}

test "an aim that's behind you stops at the end of the aisle, and then there's no room for a step" {
  set_time_limit(120s)
  player = slip_into(:chapel)
  for _ in 0..25 { player.tab.press("left") }
  player.step_by_keys()
  wait(2s)
  expect player.reading(".banner, .notes li, #to-go") == "12.3 m"
  player.step_by_keys()
  expect player.reading(".banner, .notes li, #to-go")
    == "There's no room for a step there. Aim farther, or to one side. | 12.3 m"
}

test "a click on the title puts a lifted foot back, and the next stride is taken" {
  set_time_limit(120s)
  player = slip_into(:minster)
  player.tab.key_down("space")
  wait(500ms)
  player.tab.click(css("h1"))
  wait(200ms)
  player.tab.key_up("space")
  wait(1300ms)
  expect player.reading(".banner, .notes li, #to-go") == "16.1 m"
  player.step_by_keys()
  expect player.reading("#to-go") == "15.1 m"
}
