import ./fixtures { chapel, stride }
import ./noises { Cue }
import ./route
import ./sheets { Sheet }
import ./solutions { route_for }

fn of_a_full_stride(walk: Walk) -> List<(Int, Int)> {
  ahead(walk, walk.foot().plus(Point(150, 0)), 150).map(span => (span.from, span.until))
}

test "a first stride on the first sheet has to meet the cough at both ears of row 2" {
  expect of_a_full_stride(Walk(Sheet.chapel.nave()))[..2] == [(2944, 3792), (7344, 8192)]
}

test "a chance can be as short as 4 ms" {
  expect of_a_full_stride(Walk(Sheet.minster.nave())).has((7296, 7300))
}

test "a chance waits for the leg, from when the foot was lifted or else from now" {
  var walk = Walk(Sheet.chapel.nave())
  walk.lift()
  walk.advance_to(2900)
  expect of_a_full_stride(walk)[0] == (2944, 3792)
  walk.lower()
  expect of_a_full_stride(walk)[0] == (3500, 3792)
}

test "a stride that nobody hears has one chance, from the foot's recovery until the vows" {
  var walk = Walk(Sheet.chapel.nave())
  stride(edit walk, 185, 1000)
  expect ahead(walk, Point(150, 0), 35) == [Span { from: 1000 + 450 + 140, until: 60_000 }]
  walk.advance_to(60_000 - 140)
  expect ahead(walk, Point(150, 0), 35) == []
}

test "two sounds that meet make one chance, and a millisecond between them makes two" {
  // A bell is on the guest for 2.2 s from 2 s after it's rung, and the squeak takes 624 ms.
  (second, found) = each((4200, 1), (4201, 2))
  bells = [second, 2000].map(at => Cue { noise: :bell, place: Point(-120, -135), at })
  spans = of_a_full_stride(Walk(chapel(bells)))
  expect spans.size == found and spans[0].0 == 3376 and spans[found - 1].1 == second + 3576
}

test "on every sheet, a step is silent at both ends of each chance, and noticed just outside it" {
  set_time_limit(120s)
  sheet = each(Sheet.all)
  var walk = Walk(sheet.nave())
  for move in route_for(sheet) {
    reach = distance(walk.foot(), move.to)
    soonest = walk.lifting_time() + reach * 4
    found = ahead(walk, move.to, reach)
    expect found.any(span => span.from <= move.at < span.until)
    for span in found {
      for at in [span.from - 1, span.from, span.until - 1, span.until] {
        is_silent = walk.imagine(walk.foot(), move.to, at).mistake() is none
        expect (is_silent and soonest <= at < walk.nave.vows_at) == (span.from <= at < span.until)
      }
    }

    route.follow(edit walk, route_for(sheet), move.at)
  }
}
