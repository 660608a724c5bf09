import test_tabs { TestColor, css, wait }
import ./drawing/viewport { Spot }
import ./player { Player, Screen, paused, slip_into }
import ./rules/geometry { Point }
import ./rules/sheets { Sheet }
import ./rules/solutions

with test_tabs

fn is_on(player: Player) -> Bool { player.tab.attribute("Closer", "aria-pressed") == "true" }

fn is_shoe_leather(color: TestColor) -> Bool {
  color is TestColor { r: 255, g: 217, b: 102, a: 255 }
}

// On sheet 4 and a laptop, a gap of 5 pixels parts heel and sole, 10 pixels behind the middle.
fn has_shoe_left_of_center(player: Player, pixels: F64) -> Bool {
  middle = player.viewport.size / 2.0
  colors = [-20.0, -10.0, -3.0].map(
    along => player.tab.color_at(css("#figures"), middle.x - pixels + along, middle.y)
  )
  colors.map(is_shoe_leather) == [true, false, true]
}

// A petal on an aunt's hat is a few pixels across, and the shoe's heel is hardly more.
fn is_following(player: Player, sheet: Sheet, shoe: Point, heading: F64 = 0.0) -> Bool {
  heel = Spot.of(shoe) - Spot.polar(heading, 22.0)
  near = player.centered_on(sheet, shoe.x + 150)
  aunt = sheet.nave().seating.listeners.first_where(it => it.role is :aunt(_))
    else panic("this sheet has no aunt")
  near.color_at("#figures", aunt.ear.plus(Point(11, 0)))
      is TestColor { r: 225..=240, g: 180..=200, .. }
    and is_shoe_leather(near.color_at("#figures", heel.rounded()))
}

test "C draws the plan closer and then as it was, and leaves a pause alone" {
  player = slip_into(:minster)
  player.tab.press("p")
  for is_closer in [false, true, false] {
    wait(100ms)
    expect is_on(player) == is_closer and player.reading(".banner, #clock") == "{paused} | 85 s"
    expect has_shoe_left_of_center(player, 138.0) == is_closer
    expect is_shoe_leather(player.color_at("#figures", Point(128, 0))) == not is_closer

    // This is the marble, which a closer view leaves out.
    expect (player.color_at("#plan", Point(1000, -335)).r > 225) == not is_closer
    player.tab.press("c")
  }
}

test "the view glides after a step, even into a pause, and keeps still while you aim" {
  set_time_limit(120s)
  player = slip_into(:minster)
  player.tab.press("c")
  player.step_by_keys()
  if each(true, false) { player.tab.press("p") }

  // With 150 of the glide's 250 ms left, it still has 36 cm to go.
  wait(100ms)
  expect has_shoe_left_of_center(player, 105.0)
  wait(200ms)
  expect has_shoe_left_of_center(player, 138.0) and is_following(player, :minster, Point(250, 0))

  player.tab.press("right")
  player.tab.key_down("space")
  wait(700ms)
  expect is_following(player, :minster, Point(250, 0))
}

test "before you slip in it's as at the door, and then it follows the draftsman" {
  set_time_limit(120s)
  player = Player(:minster)
  player.tab.press("c")
  wait(100ms)
  expect is_following(player, :minster, Point(150, 0))

  player.tab.click("Show me")
  player.tab.set_frame_rate(10)
  move = solutions.route_for(:minster)[0]
  wait(Duration.from_ms(move.at + 400))
  expect is_following(
    player,
    :minster,
    move.to,
    heading: Spot.of(move.to.minus(Point(150, 0))).angle(),
  )
}

test "C in the middle of a stride keeps the foot up, and the walk is no tracing" {
  player = slip_into(:minster)
  player.tab.key_down("space")
  wait(300ms)
  player.tab.press("c")
  wait(400ms)
  player.tab.key_up("space")
  wait(1300ms)
  expect is_on(player) and player.reading(".tracing, #to-go") == "15.1 m"
  expect player.tab.texts(css(".notes li span")) == ["Row 1: no cover at all."]
}

test "while a walk is gone over, the view follows the shoe at the moment shown" {
  set_time_limit(120s)
  player = slip_into(:basilica, screen: :phone)
  tab = player.tab
  tab.press("c")
  for _ in 0..5 { tab.press("up") }
  player.step_by_keys()
  wait(1300ms)
  tab.click("Go over it")
  expect player.reading(".going-over p") == "Step 1 was 2.7 s early. Silent from 3.4 s to 4.2 s."
  for (moment, x) in [(500, 150), (1500, 300), (699, 150), (700, 300)] {
    tab.type("Moment", "{moment}")
    wait(50ms)
    expect is_following(player, :basilica, Point(x, 0))
  }

  tab.click("Retake this step")
  wait(50ms)
  expect is_following(player, :basilica, Point(150, 0))
}

test "C leaves the keys with the slider, and with the stamp" {
  set_time_limit(120s)
  player = slip_into(:minster, screen: :phone)
  tab = player.tab
  player.full_strides([700, 1800, 2900, 4000], 6000)
  tab.press("c")
  expect is_on(player) and tab.is_focused("Try again")
  tab.press("g")
  tab.press("c")
  tab.press("home")
  expect not is_on(player) and player.reading(".moment") == "0.000 s"
}

test "on a small phone it can be tapped, and stays on until the page is reloaded" {
  set_time_limit(120s)
  player = Player(:chapel, screen: each(Screen.small_phone, :phone_on_its_side))
  tab = player.tab
  expect not is_on(player)
  for button in [
    "Closer", "Lead lines", "Show me", "Pause", "Sound", "Restart", "Sheet 4", "Slip in",
  ] {
    tab.tap(button)
    expect is_on(player)
  }

  tab.tap("Key")
  expect player.reading(".legend").contains("Closer, under the plan, draws it twice as large")
  tab.reload()
  expect not is_on(player)
}

fn point_left_of_center(player: Player, pixels: F64) {
  middle = player.viewport.size / 2.0
  player.tab.point_at(css("#stage"), middle.x - pixels, middle.y)
}

test "a mouse that keeps still aims at whatever slides under it" {
  set_time_limit(120s)
  player = slip_into(:minster)
  player.tab.press("c")
  point_left_of_center(player, 46.0)
  player.tab.pointer_down()
  wait(700ms)
  player.tab.pointer_up()
  wait(400ms)
  expect has_shoe_left_of_center(player, 138.0) and is_following(player, :minster, Point(250, 0))
  wait(900ms)
  expect player.reading("#to-go") == "15.1 m"
  expect player.tab.texts(css(".notes li span")) == ["Row 1: no cover at all."]

  // A press of the mouse would aim afresh, and Space doesn't.
  player.step_by_keys()
  expect player.reading("#to-go") == "14.1 m"
}

// The pointer is at x = 200 with Closer on, and far up the aisle with it off.
test "switching Closer under a held mouse moves the aim to what's now under it" {
  set_time_limit(120s)
  starts_closer = each(true, false)
  player = slip_into(:minster)
  if starts_closer { player.tab.press("c") }
  point_left_of_center(player, 92.0)
  player.tab.pointer_down()
  wait(700ms)
  player.tab.press("c")
  wait(50ms)
  player.tab.pointer_up()
  expect player.reading("#to-go") == if starts_closer { "14.6 m" } else { "15.6 m" }
}

type Takeover = arrow_key | leaving

test "a mouse doesn't take back the aim from the keys, or aim once it has left the plan" {
  set_time_limit(120s)
  player = slip_into(:minster)
  player.point_at(Point(235, 0))
  takeover = each(Takeover.all)
  if takeover == :arrow_key { player.tab.press("right") } else { player.tab.hover("Restart") }
  player.tab.press("c")
  player.step_by_keys()
  expect player.reading("#to-go") == if takeover == :arrow_key { "15.2 m" } else { "15.3 m" }
}

test "going over a walk leaves the aim alone, wherever the view and the mouse go meanwhile" {
  set_time_limit(120s)
  player = slip_into(:minster)
  player.tab.press("c")
  point_left_of_center(player, 46.0)
  player.step_by_keys()
  wait(500ms)
  player.tab.press("g")
  player.tab.press("home")
  point_left_of_center(player, -200.0)
  wait(100ms)
  player.tab.press("escape")
  player.tab.press("p")
  player.step_by_keys()
  expect player.reading("#to-go") == "14.1 m"
}

test "a finger drags the footprint half as far, and an arrow key moves it as far as ever" {
  set_time_limit(120s)
  player = slip_into(:minster, screen: :phone)
  (tab, stage, by_finger) = (player.tab, css("#stage"), each(true, false))
  tab.press("c")
  if by_finger {
    tab.finger_down(stage, 60.0, 300.0)
    tab.finger_move(stage, 60.0, 290.0)
    wait(700ms)
    tab.finger_up()
  } else {
    tab.press("up")
    player.step_by_keys()
  }

  wait(300ms)
  expect player.viewport.is_turned
  expect is_following(player, :minster, Point(if by_finger { 255 } else { 260 }, 0))
  expect player.reading("#to-go") == if by_finger { "15.1 m" } else { "15.0 m" }
}

type Hold = space_and_click | space_and_tap | two_fingers | mouse_and_key

test "however it's switched in the middle of a stride, the foot stays up and no step is taken" {
  set_time_limit(120s)
  player = slip_into(:minster, screen: :phone)
  (tab, hold) = (player.tab, each(Hold.all))
  match hold {
    :space_and_click | :space_and_tap => tab.key_down("space")
    :two_fingers => tab.finger_down(css("#stage"), 60.0, 300.0)
    :mouse_and_key => {
      point_left_of_center(player, 0.0)
      tab.pointer_down()
    }
  }

  wait(700ms)
  match hold {
    :space_and_click => tab.click("Closer")
    :space_and_tap => tab.tap("Closer")
    :mouse_and_key => tab.press("c")
    :two_fingers => {
      tab.finger_down("Closer", 10.0, 10.0, finger: 2)
      tab.finger_up(finger: 2)
    }
  }

  wait(500ms)
  expect is_on(player) and player.reading(".banner, #clock, #to-go") == "84 s | 16.1 m"
  match hold {
    :space_and_click | :space_and_tap => tab.key_up("space")
    :two_fingers => tab.finger_up()
    :mouse_and_key => tab.pointer_up()
  }

  expect player.reading("#to-go") == if hold == :mouse_and_key { "14.6 m" } else { "15.1 m" }
}

test "its button works by keys, and gives the focus back to the plan" {
  player = slip_into(:minster, screen: :phone)
  player.tab.press("tab")
  expect player.tab.is_focused("Closer")
  player.tab.press(each("space", "enter"))
  expect is_on(player) and player.tab.is_focused(css("#stage"))
}

// The pointer goes to each foothold at once, and keeps still while the view glides under it.
test "the same steps earn the same notes, stamp and record, with Closer on or off" {
  set_time_limit(240s)
  (player, is_closer) = (slip_into(:chapel), each(false, true))
  player.tab.set_frame_rate(10)
  if is_closer { player.tab.press("c") }
  var now = 0, foot = Point(150, 0)
  for move in solutions.route_for(:chapel) {
    (if is_closer { player.centered_on(:chapel, foot.x + 150) } else { player }).point_at(move.to)
    player.tab.pointer_down()
    late = move.at + 1500
    wait(Duration.from_ms(late - now))
    player.tab.pointer_up()
    (now, foot) = (late, move.to)
  }

  wait(4s)
  expect player.reading(".stamp, #best") == "Approved as noted | 3 notes 44.4 s to spare"
  expect player.tab.texts(css(".notes li span")) == [
    "Row 2: 0.8 s behind the cough.",
    "Row 2: 0.6 s behind the cough.",
    "Row 11: 0.3 s behind the bell.",
  ]
}
