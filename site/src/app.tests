import test_tabs { css, open_tab, wait }
import ./player { Player }
import ./rules/sheets { Sheet }

with test_tabs

test "each tab opens its own sheet" {
  tab = open_tab("/")
  expect tab.texts(css(".brief h2")) == ["The Chapel of St Swithin"]
  tab.click("Sheet 3")
  expect tab.texts(css(".brief h2")) == ["Much Dripping Abbey"]
}

test "the sheet fits a phone either way up, and leaves most of it for the plan" {
  (width, height) = each((360, 700), (800, 380))
  tab = open_tab("/")
  tab.resize(width, height)
  expect not tab.overflows_horizontally(css("html"))
  tab.click("Slip in")
  expect tab.bounding_box(css("#stage")).height > F64(height) * 0.6
}

test "the page survives being prodded at random" {
  set_time_limit(240s)
  tab = open_tab("/")
  tab.set_frame_rate(4)
  tab.run_random_steps(60)
}

test "the page opens on the first sheet with no record, or on sheet 1 if they all have one" {
  (notes, opened, numbers) = each(
    ([("chapel", 0), ("abbey", 2)].list(), "Sheet 2", "1 ★, 2, 3 ✓, 4, 5, 6"),
    (Sheet.all.map(sheet => (sheet.name, 1)), "Sheet 1", "1 ✓, 2 ✓, 3 ✓, 4 ✓, 5 ✓, 6 ✓"),
  )
  scores = notes.map(((name, count)) => "\"{name}\": \{\"notes\": {count}, \"ms_to_spare\": 900}")
  tab = open_tab("/")
  tab.store(:local, "records", "\{\"best\": \{{scores.join(", ")}}}")
  tab.reload()
  expect tab.attribute(opened, "aria-selected") == "true"
  expect tab.texts(css("[role=tab]")).join(", ").replace("Sheet ", "") == numbers
}

test "README.md's example takes a silent first step, if it's let go as it says" {
  set_time_limit(120s)
  player = Player(:chapel)
  player.tab.press("r")
  for _ in 0..5 { player.tab.press("right") }
  player.tab.key_down("space")
  wait(each(3s, 3750ms))
  expect player.reading("#clock, #to-go") == "57 s | 11.4 m" and player.sees_green_at(415, -89)
  player.tab.key_up("space")
  wait(3s)
  expect player.reading(".notes li, #to-go") == "9.9 m"
  expect player.reading(".notes p").starts_with("Nothing to report.")
}
