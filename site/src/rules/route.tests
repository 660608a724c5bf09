import ./fixtures { chapel }
import ./noises { Cue, Noise }

fn is_silent(nave: Nave, route: [Move]) -> Bool { walked(nave, route).outcome == :silent }

test "there's no way past a guest in a silent chapel" {
  expect find(chapel()) is none
  expect not is_silent(chapel(), [])
}

test "a route that ends after the vows doesn't count" {
  bells = [2000, 9000].map(at => Cue { noise: :bell, place: Point(-120, 0), at })
  route = find(chapel(bells)) else panic("no route")
  expect is_silent(chapel(bells), route)
  expect not is_silent(Nave { ..chapel(bells), vows_at: finish(route) }, route)
  expect not is_silent(chapel(), route)
}

type Meters = Int where -6 <= it <= 9
type Second = Int where 2 <= it <= 9

test "whatever the noises, a route that's found is silent, with any one step early or late" (
  sounds: [(Noise, Meters, Meters, Second); 5],
) {
  cues =
    sounds.map(((noise, x, y, at)) => Cue { noise, place: Point(x * 100, y * 100), at: at * 1000 })
  route = find(chapel(cues)) else return
  for i in 0..route.size {
    for error in [-200, 0, 200] {
      var clumsy = copy route
      clumsy[i].at += error
      expect is_silent(chapel(cues), clumsy)
    }
  }
}
