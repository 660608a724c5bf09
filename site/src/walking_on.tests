import test_tabs { css, wait }
import ./player { Player, Screen, paused, slip_into }

with test_tabs

test "walking on keeps a squeak that's on its way, and can be gone over again from before it" {
  set_time_limit(5m)
  player = slip_into(:cathedral, screen: :phone)
  tab = player.tab
  player.full_strides([42_200], 46_000)
  expect player.reading(".stamp, .disclaimer, .tracing") == "Objection lodged"
  tab.click("Go over it")
  tab.type("Moment", "44196")
  expect player.reading(".banner").starts_with("The long hush") and tab.count(css(".hushed")) == 1
  expect not tab.is_visible("Walk on from here")
  tab.type("Moment", "42500")
  expect player.reading(".tracing") == "" and tab.count(css(".hushed")) == 0
  tab.click("Walk on from here")
  wait(1s)
  expect player.reading(".banner, .tracing, .notes li, #clock") == "{paused} | Tracing | 78 s"

  tab.click(css("#figures"))
  wait(500ms)
  expect player.reading(".notes li") == ""
  wait(100ms)
  expect player.reading(".tracing, .notes li span") == "Tracing | Row 1: no cover at all."
  wait(3s)
  expect player.reading(".witness, .disclaimer, .tracing")
    == "Aunt Maud heard it in the hush. | A tracing, so it sets no record. | Tracing"

  tab.press("g")
  expect player.reading(".tracing, .moment") == "Tracing | 43.040 s"
  tab.type("Moment", "42000")
  tab.click("Walk on from here")
  expect player.reading(".tracing, .notes li, #clock, #to-go") == "Tracing | 78 s | 18.0 m"
  expect not tab.is_visible("Go over it")
  tab.click("Restart")
  expect player.reading(".banner, .tracing, #clock") == "120 s"
}

test "a tracing can be approved, but sets no record and earns no seal" {
  set_time_limit(180s)
  player = slip_into(:chapel, screen: :phone)
  player.stride(700ms)
  player.tab.click("Go over it")
  player.tab.click("Retake this step")
  player.tab.click(css("#figures"))
  player.walk_the_route(:chapel)
  expect player.reading(".seal, .stamp, .tally, .disclaimer")
    == "Approved | 11 steps, 0 notes, 45.9 s to spare | A tracing, so it sets no record."
  expect player.tab.count(css("#best")) == 0
  player.tab.reload()
  expect player.reading(".seal, .brief h2") == "The Chapel of St Swithin"
  expect player.tab.count(css("#best")) == 0 and player.tab.stored(:local, "records") is none
}

test "Try again ends a tracing, and a walk that's only been looked at still sets a record" {
  set_time_limit(240s)
  player = slip_into(:chapel)
  tab = player.tab
  player.stride(700ms)
  tab.press("g")
  tab.click("Retake this step")
  tab.press("space")
  player.walk_the_route(:chapel)
  expect player.reading(".seal, .stamp, #best") == "Approved"

  tab.click("Try again")
  player.walk_the_route(:chapel, looks_back_after: 5)
  expect player.reading(".seal, .stamp, .disclaimer, .tracing, #best")
    == "★ | Approved | 0 notes 45.9 s to spare"

  // The last step seats you, so there's no walking on from its landing.
  tab.press("g")
  expect not tab.is_visible("Walk on from here")
  tab.press("left")
  tab.click("Walk on from here")
  expect player.reading(".seal, .tracing, #best") == "★ | Tracing | 0 notes 45.9 s to spare"
}

test "a hint from later in the walk doesn't come back with you" {
  set_time_limit(120s)
  player = slip_into(:chapel, screen: :phone)
  player.full_strides([700], 2000)
  player.stride(100ms)
  expect player.reading(".banner").starts_with("Hold while")
  player.tab.press("g")
  player.tab.click("Walk on from here")
  player.tab.press("space")
  expect player.reading(".banner, .tracing") == "Tracing"
}

type Hands = keys | fingers

// The aim is kept from one stride to the next, so it's only pushed out to a full one at first.
fn stride_by(hands: Hands, player: Player, hold: Duration, aims: Bool = false) {
  (tab, stage, is_turned) = (player.tab, css("#stage"), player.viewport.is_turned)
  if hands == :keys {
    for _ in 0..if aims { 5 } else { 0 } {
      tab.press(if is_turned { "up" } else { "right" })
    }

    return player.step_by_keys(hold: hold)
  }

  tab.finger_down(stage, 100.0, 100.0)
  if aims and is_turned { tab.finger_move(stage, 100.0, 40.0) }
  if aims and not is_turned { tab.finger_move(stage, 160.0, 100.0) }
  wait(hold)
  tab.finger_up()
}

fn press_by(hands: Hands, player: Player, button: Str) {
  if hands == :fingers { return player.tab.tap(button) }
  for _ in 0..4 {
    if not player.tab.is_focused(button) { player.tab.press("tab") }
  }

  player.tab.press("enter")
}

fn slide_to_2_s(hands: Hands, player: Player) {
  tab = player.tab
  if hands == :keys {
    tab.press("home")
    for _ in 0..20 { tab.press("right") }
    expect player.reading(".moment") == "2.000 s"
    return
  }

  width = tab.bounding_box(css(".scale")).width
  tab.finger_down(css(".scale"), width * 4.636 / 5.6, 9.0)
  for seconds in [4.0, 3.0, 2.0] { tab.finger_move(css(".scale"), width * seconds / 5.6, 9.0) }
  tab.finger_up()
  expect ((tab.value("Moment").to_int() else 0) - 2000).abs() < 50
}

test "a rejected walk is gone over and its last step retaken, by keys alone or by touch alone" {
  set_time_limit(5m)
  (hands, screen) =
    each((Hands.keys, Screen.laptop), (:fingers, :small_phone), (:fingers, :phone_on_its_side))
  player = slip_into(:minster, screen: screen)
  player.tab.set_frame_rate(10)
  stride_by(hands, player, 700ms, aims: true)
  for _ in 0..3 { stride_by(hands, player, 1100ms) }
  wait(2s)
  expect player.reading(".stamp") == "Rejected"

  press_by(hands, player, "Go over it")
  expect player.reading(".stamp, .moment, .going-over p")
    == "4.636 s | Step 4 was 7.8 s early. Silent from 11.8 s to 12.5 s."
  expect player.tab.count(css(".notes li")) == 4 and not player.tab.is_visible("Walk on from here")
  slide_to_2_s(hands, player)
  expect player.tab.count(css(".notes li")) == 1 and player.reading("#to-go") == "13.1 m"

  press_by(hands, player, "Retake this step")
  wait(1s)
  expect player.reading(".banner, .tracing, #clock, #to-go") == "{paused} | Tracing | 83 s | 11.6 m"
  stride_by(hands, player, 0s)
  wait(500ms)
  expect player.tab.count(css(".notes li")) == 2
  wait(100ms)
  expect player.tab.count(css(".notes li")) == 3

  stride_by(hands, player, 8600ms)
  wait(4s)
  expect player.reading(".stamp, #clock, #to-go") == "69 s | 10.1 m"
  expect player.tab.count(css(".notes li")) == 3
}

test "the Key explains it, and an Escape that closes the Key leaves the walk being gone over" {
  set_time_limit(120s)
  player = slip_into(:chapel, screen: :phone)
  tab = player.tab
  player.full_strides([700], 2000)
  tab.press("g")
  tab.press("?")
  for words in ["is a chance", "Go over it", "Walk on from here", "Retake this step", "tracing"] {
    expect player.reading(".legend").contains(words)
  }

  tab.press("escape")
  tab.press("left")
  expect player.reading("dialog, .moment") == "1.484 s"
  tab.click("Sheet 2")
  expect player.reading(".moment, .going-over, .brief h2") == "St Osyth-in-the-Marsh"
}
