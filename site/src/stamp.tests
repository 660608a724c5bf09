import test_tabs { css, wait }
import ./player { slip_into }
import ./rules/geometry { Point }

with test_tabs

test "a silent walk is approved, and leads on to the next sheet" {
  set_time_limit(120s)
  player = slip_into(:chapel)
  player.walk_the_route(:chapel)
  expect player.reading(".stamp, .tally") == "Approved | 11 steps, 0 notes, 45.9 s to spare"
  expect player.reading("#to-go") == "0.0 m"
  player.tab.press("enter")
  expect player.reading(".brief h2") == "St Osyth-in-the-Marsh"
  expect player.tab.is_visible("Slip in") and player.tab.is_focused(css("#stage"))

  player.tab.reload()
  expect player.reading(".seal, .brief h2") == "★ | St Osyth-in-the-Marsh"
  player.tab.click("Sheet 1")
  expect player.reading("#best") == "0 notes 45.9 s to spare"
}

test "the last sheet can be walked in silence by hand, hush and all" {
  set_time_limit(5m)
  player = slip_into(:cathedral)
  player.walk_the_route(:cathedral)
  expect player.reading(".stamp, .tally") == "Approved | 23 steps, 0 notes, 57.5 s to spare"
  expect player.tab.is_visible("That was the last sheet. The reception has a parquet floor.")
}

test "a last step that's mistimed is noted, though you're already in your seat" {
  set_time_limit(120s)
  player = slip_into(:chapel, screen: :phone)
  player.walk_the_route(:chapel, dawdle: 2s)
  expect player.reading(".seal, .stamp, .tally")
    == "✓ | Approved as noted | 11 steps, 1 note, 43.9 s to spare"
}

test "records that can't be read are ignored" {
  player = slip_into(:chapel)
  player.tab.store(:local, "records", `{"best": {"chapel": {"notes": -1}}}`)
  player.tab.reload()
  expect player.reading(".seal, .brief h2") == "The Chapel of St Swithin"
}

test "a record with an absurd time doesn't take the clock with it" {
  player = slip_into(:chapel)
  player.tab.store(
    :local,
    "records",
    `{"best": {"chapel": {"notes": 0, "ms_to_spare": 9000000000000000000}}}`,
  )
  expect player.reading(".seal, #clock") == "★ | 60 s"
}

test "stamping about gets you shown out, which stops the clock until you try again" {
  set_time_limit(120s)
  player = slip_into(:abbey)
  for _ in 0..5 { player.stride(1100ms) }
  player.tab.key_down("space")
  wait(3s)
  player.tab.key_repeat("space")
  player.tab.key_up("space")
  expect player.reading(".stamp") == "Rejected" and not player.tab.is_visible("Next sheet")

  before = player.reading("#clock, #to-go")
  player.point_at(Point(1000, 0))
  player.tab.pointer_down()
  wait(2s)
  player.tab.pointer_up()
  expect player.reading("#clock, #to-go") == before

  player.tab.click("Try again")
  player.stride(1200ms)
  expect player.reading("#clock, #to-go") == "84 s | 13.7 m"
  expect player.tab.count(css(".notes li, .stamp")) == 0
}

test "an objection's stamp names the first to notice in the hush, whoever the note blames" {
  set_time_limit(5m)
  (at, stamped) = each(
    (42_200ms, "Objection lodged | Aunt Maud heard it in the hush."),
    (45s, "Objection lodged | Row 1 heard it in the hush."),
    (41_900ms, ""),
  )
  player = slip_into(:cathedral, screen: :phone)
  player.tab.set_frame_rate(10)
  player.stride(at)
  wait(4s)
  expect player.reading(".notes li span") == "Row 1: no cover at all."
  expect player.reading(".stamp, .witness") == stamped
}

test "standing still until the vows is too late" {
  set_time_limit(180s)
  player = slip_into(:chapel, screen: :phone)
  player.tab.set_frame_rate(10)
  wait(59_500ms)
  expect player.reading("#clock, .stamp") == "1 s"
  wait(2s)
  expect player.reading("#clock, .stamp") == "Revise and resubmit | 0 s"
}

// The tracing's clock has no frame between the vows and the mistake.
test "the vows come before a mistake at 60.004 s, in a walk and in its tracing" {
  set_time_limit(5m)
  player = slip_into(:chapel)
  tab = player.tab
  player.full_strides([700, 1800, 2900], 58_100)
  tab.set_frame_rate(50)
  player.stride(680ms)
  tab.set_frame_rate(10)
  wait(3s)
  expect player.reading(".stamp") == "Revise and resubmit"

  tab.press("g")
  expect player.reading(".moment") == "60.004 s"
  tab.type("Moment", "59000")
  tab.click("Walk on from here")
  tab.press("space")
  wait(3s)
  expect player.reading(".stamp, .tracing") == "Revise and resubmit | Tracing"
}

test "the stamp goes in the half of the window that you aren't in" {
  set_time_limit(120s)
  (strides, to_go, half) = each((4, "5.4 m", 640.0), (5, "3.9 m", 0.0))
  player = slip_into(:chapel)
  player.full_strides([700, 1800, 2900, 4000, 5100][..strides], 8000)
  expect player.reading(".stamp, #to-go") == "Rejected | {to_go}"
  card = player.tab.bounding_box(css(".stamp-card"))
  expect half <= card.x and card.x + card.width <= half + 640.0
}
