import ./fixtures { stride }
import ./geometry { Point }
import ./notes { notes_on }
import ./sheets { Sheet }

fn full_strides(sheet: Sheet, landings: [Int], now: Int) -> Review {
  var walk = Walk(sheet.nave())
  for at in landings { stride(edit walk, walk.foot().x + 150, at) }
  walk.advance_to(now)
  expect walk.steps.size == landings.size
  open(walk) else panic("there's no step to go over")
}

test "there's nothing to go over before the first step" {
  expect open(Walk(Sheet.chapel.nave())) is none
}

test "the line is about every ear, though the note speaks of one" {
  expect full_strides(:chapel, [700], 2000).line()
    == "Step 1 was 2.3 s early. Silent from 3.0 s to 3.7 s."
  late = full_strides(:chapel, [4500], 6000)
  expect late.line() == "Step 1 was 0.8 s late. Silent from 3.0 s to 3.7 s."
  expect notes_on(late.shown())[0].finding == "Row 2: 0.4 s behind the cough."
}

test "a chance that the leg couldn't have made isn't given" {
  var review = full_strides(:chapel, [3300, 4400], 6000)
  expect review.line() == "Step 2 was 3.3 s early. Silent from 7.7 s to 8.4 s."
  review.choose(0)
  expect review.line() == "Step 1 was silent." and review.moment == 3300
  expect full_strides(:chapel, [56_000, 58_500], 60_900).line()
    == "Step 2 had no fair chance. Try another stride."
}

test "a chance of 4 ms is on the chart, and the line passes it by" {
  review = full_strides(:minster, [7200], 10_000)
  expect review.chart().chances.has(Span { from: 7296, until: 7300 })
  expect (review.chart().from, review.chart().mark) == (4200, 7200)
  expect review.line() == "Step 1 was 4.8 s early. Silent from 12.0 s to 14.6 s."
}

test "a rejected walk opens at its fourth note, and its last step can be retaken in silence" {
  var review = full_strides(:minster, [700, 1800, 2900, 4000], 5536)
  expect review.moment == 4636 and review.shown().mistakes().size == 4
  expect review.line() == "Step 4 was 7.8 s early. Silent from 11.8 s to 12.5 s."
  expect not review.shown().is_under_way()
  review.go_to(4635)
  expect review.shown().is_under_way()
  review.go_to(2000)
  expect review.shown().mistakes().size == 1 and review.shown().foot() == Point(450, 0)

  var tracing = review.before_the_step()
  expect tracing.now == 2900 and tracing.mistakes().size == 2 and tracing.foot() == Point(600, 0)
  stride(edit tracing, 750, 12_100)
  tracing.advance_to(20_000)
  expect tracing.mistakes().size == 3 and tracing.mistakes()[2].at == 3452
  expect tracing.is_under_way() and tracing.foot() == Point(750, 0)
}

test "it opens on the latest note's step though others came after, or with no notes on the last" {
  noted = full_strides(:chapel, [700, 7800], 12_000)
  expect (noted.chosen, noted.moment) == (0, 1584)
  unheard_as_yet = full_strides(:chapel, [3300, 4400], 4500)
  expect (unheard_as_yet.chosen, unheard_as_yet.moment) == (1, 4400)
  expect unheard_as_yet.line().starts_with("Step 2 was 3.3 s early.")
}

test "neither the slider nor the choice goes past its ends" {
  var review = full_strides(:chapel, [3300, 4400], 6000)
  review.go_to(6001)
  review.choose(2)
  expect (review.chosen, review.moment) == (1, 6000)
  review.go_to(-1)
  review.choose(-1)
  expect (review.chosen, review.moment) == (1, 0)
}

type Pause = Int where 1050 <= it <= 6000

test "each step of any walk can be retaken, and is called silent just if nobody noticed it" (
  sheet: Sheet,
  pauses: [Pause; 6],
) {
  var walk = Walk(sheet.nave())
  for pause in pauses { stride(edit walk, walk.foot().x + 150, walk.now + pause) }
  var review = open(walk) else panic("the first step is always taken")
  for i, step in walk.steps {
    review.choose(i)
    expect (review.line() == "Step {i + 1} was silent.") == (step.mistake() is none)
    expect review.before_the_step().is_under_way()
    expect review.before_the_step().steps == walk.steps[..i]
  }
}
