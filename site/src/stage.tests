import test_tabs { TestColor, wait }
import ./drawing/viewport { Spot }
import ./player { Player, Screen, slip_into }
import ./rules/geometry { Point }
import ./rules/noises { covers_of }
import ./rules/sound { Wave }

with test_tabs

test "the first cough's band is three meters wide, and moves at 2.5 meters a second" {
  player = slip_into(:chapel)

  // It starts at (720, -460) at 2.2 s, so at 5 s it lies between y = -60 and y = 240.
  wait(5s)
  expect [-90, -30, 210, 270].map(y => player.sees_ring_at(720, y)) == [false, true, true, false]
  expect player.color_at("#rings", Point(720, -30)).a > player.color_at("#rings", Point(720, 210)).a
}

// The side of an echo's fan can miss an ear by under a centimeter, and so share its pixel.
fn is_beside_a_band(waves: [Wave], ear: Point, now: Int) -> Bool {
  [-1, 1].any(y => waves.any(wave => wave.is_washing_over(ear.plus(Point(0, y)), now)))
}

// Compares the canvas with what each ear hears, every two seconds. Returns the waves that were on
// each ear that it looked at.
fn expect_bands_as_heard(player: Player, sheet: Sheet, until: Int) -> List<List<Wave>> {
  waves = covers_of(sheet.nave().cues, sheet.nave().walls).map(cover => cover.wave)

  var looks = List<List<Wave>>()
  for now in 2000..=until by 2000 {
    wait(2s)
    for listener in sheet.nave().seating.listeners {
      ear = listener.ear
      heard = [-90, 0, 90].map(slip => waves.filter(wave => wave.is_washing_over(ear, now + slip)))
      if heard[0] != heard[2] { continue }  // An edge is within a frame of this ear.
      if heard[1].is_empty() and is_beside_a_band(waves, ear, now) { continue }
      expect player.sees_ring_at(ear.x, ear.y) == not heard[1].is_empty()
      looks.push(heard[1])
    }
  }

  expect looks.any(heard => heard.is_empty()) and looks.any(heard => not heard.is_empty())
  looks
}

test "the canvas is white just where something can be heard, echoes included" {
  set_time_limit(120s)
  (sheet, screen) = each((Sheet.minster, Screen.laptop), (:basilica, :laptop), (:cathedral, :phone))
  looks = expect_bands_as_heard(slip_into(sheet, screen: screen), sheet, 14_000)
  expect looks.any(heard => not heard.is_empty() and heard.all(wave => wave.off is not none))
}

test "the bands are as they're heard on the sheets with no marble, and on sharp screens" {
  set_time_limit(120s)
  (sheet, screen) =
    each((Sheet.chapel, Screen.phone_on_its_side), (:parish, :small_phone), (:abbey, :phone))
  player = slip_into(sheet, screen: screen)
  player.tab.set_frame_rate(10)
  _ = expect_bands_as_heard(player, sheet, 14_000)
}

test "the bands are as they're heard through the hush, and on to the vows" {
  set_time_limit(10m)
  player = slip_into(:cathedral, screen: :phone)
  player.tab.set_frame_rate(10)
  looks = expect_bands_as_heard(player, :cathedral, 118_000)
  expect looks.any(heard => heard.any(wave => 44_000 <= wave.start < 60_000))
}

// How many of 40 points along an arc, east of a step to x = 300, have the squeak's ring on them.
fn inked_points(player: Player, radius: F64) -> Int {
  arc = List.filled_by(40, i => (Spot(300.0, 0.0) + Spot.polar(F64(i) / 100.0, radius)).rounded())
  arc.count(point => player.sees_ring_at(point.x, point.y))
}

test "a squeak's ring is solid as far as a guest can hear it, and dotted as far as an aunt can" {
  player = slip_into(:minster)

  // A stride of 150 cm carries 410 cm to a guest, and 710 cm to an aunt.
  player.stride(700ms)
  wait(1600ms)
  expect inked_points(player, 401.0) == 40
  wait(100ms)
  expect 5 < inked_points(player, 426.0) < 30
  wait(1100ms)
  expect 5 < inked_points(player, 701.0) < 30
  wait(100ms)
  expect inked_points(player, 726.0) == 0
}

test "with no aunt on the sheet, a squeak's ring ends where it stops being solid" {
  set_time_limit(120s)
  sheet = each(Sheet.chapel, :parish, :abbey)
  player = slip_into(sheet)
  player.stride(700ms)
  for (pause, radius) in [(1s, 251.0), (600ms, 401.0)] {
    wait(pause)
    expect inked_points(player, radius) == 40
  }

  for (pause, radius) in [(100ms, 426.0), (300ms, 501.0)] {
    wait(pause)
    dots = inked_points(player, radius)
    expect if sheet == :abbey { 5 < dots < 30 } else { dots == 0 }
  }

  player.tab.click("Key")
  expect player.reading(".legend").contains("Dots are only drawn where there's an aunt.")
}

fn sees_warning(player: Player, source: Point) -> Bool {
  color = player.color_at("#figures", source.plus(Point(-58, 0)))
  color is TestColor { r: 245..=255, g: 160..=176, a: 80..=255, .. }
}

test "each source shows an orange dial for two seconds before it first sounds" {
  set_time_limit(120s)
  sheet = each(Sheet.parish, :basilica)
  player = slip_into(sheet)
  cues = sheet.nave().cues
  firsts = cues.filter(cue => cues.first_where(other => other.place == cue.place) == cue)

  for now in 100..=13_000 by 100 {
    wait(100ms)
    for cue in firsts {
      if cue.at - now is 1900 | 100 { expect sees_warning(player, cue.place) }
      if cue.at - now is 2100 | -100 { expect not sees_warning(player, cue.place) }
    }
  }
}
