// A canvas can be read whatever lies over it, so these check that the page leaves it in sight.
import test_tabs { BoundingBox, BrowserTab, css, wait }
import ./player { Player, Screen, slip_into }
import ./rules/geometry { Point }
import ./rules/sheets { Sheet }

with test_tabs

// A tooltip comes with a clear backdrop that fills the window.
const everything_else = "body *:not(#stage, #stage > canvas, :has(#stage), #kit-tip-veil)"

fn expect_plan_in_sight(tab: BrowserTab, screen: Screen) {
  stage = tab.bounding_box(css("#stage"))
  expect stage.x >= 0.0 and stage.x + stage.width <= F64(screen.width)
  expect stage.y >= 0.0 and stage.y + stage.height <= F64(screen.height)
  expect tab.bounding_boxes(css(everything_else)).filter(box => box.overlaps(stage)) == []

  // The plan's floor is opaque, so it has to be the lowest of the three canvases.
  expect tab.bounding_boxes(css("#stage > canvas")) == [stage, stage, stage]
  expect tab.is_visible(css("#plan + #rings + #figures"))
}

test "no banner or tooltip lies over the plan, on any screen" {
  set_time_limit(120s)
  screen = Screen.all[each(0..Screen.all.size)]
  player = Player(:chapel, screen: screen)
  expect_plan_in_sight(player.tab, screen)

  player.tab.click("Show me")
  expect player.reading(".banner").starts_with("The draftsman is walking it.")
  expect_plan_in_sight(player.tab, screen)

  player.tab.hover("Lead lines")
  wait(500ms)
  expect player.reading("[role=tooltip]") == "Lead lines L"
  expect_plan_in_sight(player.tab, screen)

  player.tab.hover("Closer")
  wait(500ms)
  expect player.reading("[role=tooltip]") == "Closer C"
  expect_plan_in_sight(player.tab, screen)

  // This step fails if anything else is on top of the warnings' canvas.
  player.tab.hover(css("#figures"))
}

test "the banners that come and go during a walk neither hide the plan nor move it" {
  set_time_limit(120s)
  screen = Screen.all[each(0..Screen.all.size)]
  player = slip_into(:chapel, screen: screen)
  stage = player.tab.bounding_box(css("#stage"))

  player.stride(50ms)
  expect_banner(player, "Hold while", screen, stage)

  player.point_at(Point(155, 0))
  player.tab.press("space")
  expect_banner(player, "There's no room", screen, stage)

  player.tab.press("p")
  expect_banner(player, "Paused.", screen, stage)
}

test "the vicar's question and the hush neither hide the plan nor move it" {
  set_time_limit(240s)
  screen = each(Screen.small_phone, :phone_on_its_side)
  player = slip_into(:cathedral, screen: screen)
  stage = player.tab.bounding_box(css("#stage"))
  player.tab.set_frame_rate(10)

  wait(39s)
  expect_banner(player, "“If anyone knows", screen, stage)
  wait(7s)
  expect_banner(player, "The long hush", screen, stage)
}

fn expect_banner(player: Player, words: Str, screen: Screen, stage: BoundingBox) {
  expect player.reading(".banner").starts_with(words)
  expect player.tab.bounding_box(css("#stage")) == stage
  expect_plan_in_sight(player.tab, screen)
}

test "an upright phone's plan is still turned, with the chart under it" {
  set_time_limit(120s)
  player = slip_into(:chapel, screen: each(Screen.small_phone, :phone))
  expect player.chances() is not none and player.viewport.is_turned
}

test "the Key's button is on the screen of a small phone that's on its side" {
  tab = Player(:chapel).tab
  tab.resize(568, 320)
  key = tab.bounding_box("Key")
  expect key.x + key.width <= 568.0
}

fn is_inside(inner: BoundingBox, outer: BoundingBox) -> Bool {
  outer.x <= inner.x
    and inner.x + inner.width <= outer.x + outer.width
    and outer.y <= inner.y
    and inner.y + inner.height <= outer.y + outer.height
}

// These are common sizes, and each side of every change of layout. The smallest phone is 320 by
// 480, less the browser's own bars.
fn in_each_window(tab: BrowserTab, look: fn(BoundingBox)) {
  for width in [320, 360, 479, 480, 568, 620, 621, 700, 701, 760, 761, 1100, 1101, 1280] {
    for height in [320, 450, 520, 521, 800] {
      if width < 480 and height < 450 { continue }
      tab.resize(width, height)
      look(BoundingBox { x: 0.0, y: 0.0, width: F64(width), height: F64(height) })
    }
  }
}

test "in any window, every control is on the screen, and the plan has a third of its height" {
  set_time_limit(5m)
  tab = Player(:chapel).tab
  tab.click(each("Show me", "Slip in"))
  tab.click("Pause")
  in_each_window(tab, window => {
    expect tab.bounding_boxes(css("button, dd, #stage")).filter(box => not is_inside(box, window))
      == []
    expect tab.bounding_box(css("#stage")).height >= window.height / 3.0
  })
}

fn expect_latest_note_in_sight(tab: BrowserTab) {
  expect is_inside(tab.bounding_box(css(".notes li:last-child")), tab.bounding_box(css(".notes")))
}

test "the note that gets you shown out can be read on a tablet" {
  set_time_limit(120s)
  player = slip_into(:abbey)
  for _ in 0..5 { player.stride(1100ms) }
  wait(3s)
  player.tab.resize(768, 1024)
  expect_latest_note_in_sight(player.tab)
}

test "in any window, the whole of the latest note is in sight, be it long or the last of several" {
  set_time_limit(5m)
  player = slip_into(:minster, screen: :phone)
  tab = player.tab
  tab.set_frame_rate(10)
  player.stride(14_800ms)
  if each(true, false) {
    wait(3s)
    expect player.reading(".notes li").starts_with("Aunt Prudence, off the marble")
    tab.click("Pause")
  } else {
    for _ in 0..8 { player.stride(1100ms) }
    expect player.reading(".stamp") == "Rejected"
  }

  in_each_window(tab, window => {
    expect_latest_note_in_sight(tab)
    expect tab.bounding_boxes(css(".notes, button")).all(box => is_inside(box, window))
  })
}

const controls = "button, input, dd, #stage, .chart, .tracing, .banner, .going-over p, .notes"

// Each is whole, on the screen and clear of the rest, and the plan has a third of the height.
fn expect_controls_in_sight(tab: BrowserTab, window: BoundingBox) {
  boxes = tab.bounding_boxes(css(controls)).filter(box => box.width > 0.0)
  expect boxes.filter(box => not is_inside(box, window)) == []
  expect boxes.filter(box => boxes.count(other => other.overlaps(box)) > 1) == []
  expect tab.bounding_box(css("#stage")).height >= window.height / 3.0
}

test "in any window, a tracing and its chart are in sight as it's walked and as it's gone over" {
  set_time_limit(10m)
  player = slip_into(:cathedral, screen: :phone)
  tab = player.tab
  tab.click("Lead lines")
  player.full_strides([41_900], 43_000)
  tab.press("g")
  tab.click("Walk on from here")
  expect tab.is_visible("Go over it") and tab.is_visible("Tracing") and player.chances() is not none
  in_each_window(tab, window => expect_controls_in_sight(tab, window))

  tab.press("g")
  expect player.reading(".banner").starts_with("“If anyone") and tab.is_visible("Walk on from here")
  in_each_window(tab, window => {
    expect_controls_in_sight(tab, window)
    expect_latest_note_in_sight(tab)
    labels = tab.bounding_boxes(css(".chart span"))
    expect not labels[1].overlaps(labels[2])
  })
}

test "in any window, a tracing's stamp is on the screen, and covers no control" {
  set_time_limit(10m)

  // The first has the most buttons, and the last has the most words.
  sheet = each(Sheet.chapel, :cathedral)
  player = slip_into(sheet, screen: :phone)
  tab = player.tab
  player.stride(700ms)
  tab.press("g")
  tab.click("Retake this step")
  tab.press("space")
  player.walk_the_route(sheet)
  expect player.reading(".stamp, .disclaimer") == "Approved | A tracing, so it sets no record."
  in_each_window(tab, window => {
    stamp = tab.bounding_box(css(".stamp-card"))
    expect is_inside(stamp, window)
    expect tab.bounding_boxes(css("header button, .tracing, .closer"))
        .filter(box => box.overlaps(stamp))
      == []
  })
}
