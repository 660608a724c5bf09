import ./geometry { Wall }
import ./noises { Cue, covers_of }

const guest = Listener { role: :guest, row: 1, ear: Point(200, 0) }
const aunt = Listener { role: :aunt("Maud"), row: 1, ear: Point(200, 0) }

// A stride of a meter reaches 610 cm, so it gets to the guest 800 ms later with a loudness of 410.
fn is_noticed(step_at: Int, cues: [Cue]) -> Bool {
  arrivals([squeak(Point(0, 0), 100, step_at)], [guest], covers_of(cues, []))[0].is_noticed
}

test "a squeak has to lead the cough, so that they get to the ear together" {
  // The cough is on the guest from 5000 until 6200, and only gets to the shoe at 5800.
  cough = Cue { noise: :cough, place: Point(700, 0), at: 3000 }
  expect [4199, 4200, 5399, 5400, 5800].map(at => is_noticed(at, [cough]))
    == [true, false, false, true, true]
  expect is_noticed(4500, [])
}

test "a sound that's only as loud as the squeak doesn't cover it, and nor do two of them" {
  tie = Cue { noise: :cough, place: Point(1290, 0), at: 3000 }
  expect is_noticed(7000, [tie, tie])
  expect not is_noticed(7000, [Cue { ..tie, place: Point(1289, 0) }])
}

test "an aunt hears a squeak three meters farther off than a guest does" {
  wave = squeak(Point(0, 0), 100, 0)
  distances = [309, 310, 609, 610]
  expect distances.map(x => can_hear(Listener { ..guest, ear: Point(x, 0) }, wave))
    == [true, false, false, false]
  expect distances.map(x => can_hear(Listener { ..aunt, ear: Point(x, 0) }, wave))
    == [true, true, true, false]
}

const wall = Wall { from: Point(400, -500), to: Point(400, 500) }

fn verdicts_by_the_wall(step_at: Int, cue: Cue) -> List<(Int, Bool)> {
  waves = squeak(Point(0, 0), 100, step_at).with_echoes([wall])
  arrivals(waves, [aunt], covers_of([cue], [wall])).map(arrival => (arrival.at, arrival.is_noticed))
}

test "a thud's echo covers a squeak, whose own echo then gives it away" {
  // The thud is on the aunt from 3800 until 4700, and its echo from 5400 until 6300.
  thud = Cue { noise: :hymnbook, place: Point(0, 0), at: 3000 }
  expect verdicts_by_the_wall(3100, thud) == [(3900, false), (5500, false)]
  expect verdicts_by_the_wall(4700, thud) == [(5500, false), (7100, true)]
}
