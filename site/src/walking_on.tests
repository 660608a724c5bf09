import test_tabs { css, wait }
import ./player { slip_into }

with test_tabs

const paused = "Paused. Press the plan to go on."

test "walking on keeps a squeak that's on its way, and can be gone over again from before it" {
  set_time_limit(5m)
  player = slip_into(:cathedral, screen: :phone)
  tab = player.tab
  player.full_strides([42_200], 46_000)
  expect player.reading(".stamp, .disclaimer, .tracing") == "Objection lodged"
  tab.click("Go over it")
  tab.type("Moment", "44196")
  expect player.reading(".banner").starts_with("The long hush") and tab.count(css(".hushed")) == 1
  expect not tab.is_visible("Walk on from here")
  tab.type("Moment", "42500")
  expect player.reading(".tracing") == "" and tab.count(css(".hushed")) == 0
  tab.click("Walk on from here")
  wait(1s)
  expect player.reading(".banner, .tracing, .notes li, #clock") == "{paused} | Tracing | 78 s"

  tab.click(css("#figures"))
  wait(500ms)
  expect player.reading(".notes li") == ""
  wait(100ms)
  expect player.reading(".tracing, .notes li span") == "Tracing | Row 1: no cover at all."
  wait(3s)
  expect player.reading(".witness, .disclaimer, .tracing")
    == "Aunt Maud heard it in the hush. | A tracing, so it sets no record. | Tracing"

  tab.press("g")
  expect player.reading(".tracing, .moment") == "Tracing | 43.040 s"
  tab.type("Moment", "42000")
  tab.click("Walk on from here")
  expect player.reading(".tracing, .notes li, #clock, #to-go") == "Tracing | 78 s | 18.0 m"
  expect not tab.is_visible("Go over it")
  tab.click("Restart")
  expect player.reading(".banner, .tracing, #clock") == "120 s"
}

test "a tracing can be approved, but sets no record and earns no seal" {
  set_time_limit(180s)
  player = slip_into(:chapel, screen: :phone)
  player.stride(700ms)
  player.tab.click("Go over it")
  player.tab.click("Retake this step")
  player.tab.click(css("#figures"))
  player.walk_the_route(:chapel)
  expect player.reading(".seal, .stamp, .tally, .disclaimer")
    == "Approved | 11 steps, 0 notes, 45.9 s to spare | A tracing, so it sets no record."
  expect player.tab.count(css("#best")) == 0
  player.tab.reload()
  expect player.reading(".seal, .brief h2") == "The Chapel of St Swithin"
  expect player.tab.count(css("#best")) == 0 and player.tab.stored(:local, "records") is none
}

test "Try again ends a tracing, and a walk that's only been looked at still sets a record" {
  set_time_limit(240s)
  player = slip_into(:chapel)
  tab = player.tab
  player.stride(700ms)
  tab.press("g")
  tab.click("Retake this step")
  tab.press("space")
  player.walk_the_route(:chapel)
  expect player.reading(".seal, .stamp, #best") == "Approved"

  tab.click("Try again")
  player.walk_the_route(:chapel, looks_back_after: 5)
  expect player.reading(".seal, .stamp, .disclaimer, .tracing, #best")
    == "★ | Approved | 0 notes 45.9 s to spare"

  // The last step seats you, so there's no walking on from its landing.
  tab.press("g")
  expect not tab.is_visible("Walk on from here")
  tab.press("left")
  tab.click("Walk on from here")
  expect player.reading(".seal, .tracing, #best") == "★ | Tracing | 0 notes 45.9 s to spare"
}

test "a hint from later in the walk doesn't come back with you" {
  set_time_limit(120s)
  player = slip_into(:chapel, screen: :phone)
  player.full_strides([700], 2000)
  player.stride(100ms)
  expect player.reading(".banner").starts_with("Hold while")
  player.tab.press("g")
  player.tab.click("Walk on from here")
  player.tab.press("space")
  expect player.reading(".banner, .tracing") == "Tracing"
}
