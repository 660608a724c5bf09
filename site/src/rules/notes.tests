import ./fixtures { chapel, stride }
import ./geometry { Point, Wall }
import ./nave { Nave }
import ./noises { Cue }
import ./sheets { Sheet }

// This is on the guest from 4000 until 5200. A step to x = 300 gets there 624 ms after it's taken.
const cough = Cue { noise: :cough, place: Point(880, -135), at: 2000 }

fn findings(nave: Nave, step_at: Int) -> List<Text> {
  var walk = Walk(nave)
  stride(edit walk, 300, step_at)
  walk.advance_to(19_000)
  notes_on(walk).map(note => note.finding)
}

test "a note says how far a step was from being covered" {
  expect findings(chapel([cough]), 3076) == ["Row 1: 0.3 s ahead of the cough."]
  expect findings(chapel([cough]), 3376).is_empty()
  expect findings(chapel([cough]), 4576) == ["Row 1: 0.1 s behind the cough."]
  expect findings(chapel([cough]), 9000) == ["Row 1: no cover at all."]
}

test "a note names the nearer of two sounds" {
  cues = [cough, Cue { ..cough, noise: :bell, at: 4000 }]
  expect findings(chapel(cues), 4700) == ["Row 1: 0.2 s behind the cough."]
  expect findings(chapel(cues), 5200) == ["Row 1: 0.2 s ahead of the bell."]
}

test "a note says when the timing was right but the sound had faded" {
  far_cough = Cue { ..cough, place: Point(1580, -135) }
  expect findings(chapel([far_cough]), 6500) == ["Row 1: louder there than the cough."]
}

test "a note tells a tie from a squeak that's louder" {
  expect findings(Sheet.basilica.nave(), 10_000) == ["Row 1: louder there than the baby."]
  expect findings(Sheet.cathedral.nave(), 9500) == ["Row 1: as loud there as the cough."]
}

test "a note compares the squeak with the loudest sound on that ear" {
  // At the guest, the squeak has 554 cm left to go, the cough 300 and the baby 553 or 554.
  (baby_x, finding) =
    each((1427, "Row 1: louder there than the baby."), (1426, "Row 1: as loud there as the baby."))
  far_cough = Cue { ..cough, place: Point(1580, -135) }
  baby = Cue { ..cough, noise: :baby, place: Point(baby_x, -135) }
  expect findings(chapel([baby, far_cough]), 6500) == [finding]
  expect findings(chapel([far_cough, baby]), 6500) == [finding]
}

test "a remark only says that the shoe exceeds a sound if it does" {
  mistake = Walk(chapel()).imagine(Point(150, 0), Point(300, 0), 1000).arrivals[0]
  expect remarks(mistake, :too_faint(:cough)).any(remark => remark.contains("exceeds"))
  expect not remarks(mistake, :tied(:cough)).any(remark => remark.contains("exceeds"))
}

test "a remark only says that a shorter stride was available if one was" {
  length = each(35..=150)
  mistake = Walk(chapel()).imagine(Point(380 - length, 0), Point(380, 0), 1000).arrivals[0]
  miss = each(Miss.too_faint(:cough), :tied(:cough))
  expect remarks(mistake, miss).has("A shorter stride was available.") == (length > 35)
}

test "a note says when it was the echo that an aunt heard" {
  nave = Nave {
    ..chapel([cough]),
    seating: seating.read_chart("M..\n===\n..."),
    walls: [Wall { from: Point(200, 260), to: Point(400, 260) }],
  }

  expect findings(nave, 4500) == ["Aunt Maud, off the marble: no cover at all."]
}
