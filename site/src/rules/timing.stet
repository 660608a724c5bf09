// What the draftsman makes of a step's timing, when it's gone over.
import ./chances { Span, is_within }
import ./units { seconds }

// Nobody could be expected to hit a chance that's shorter than this.
const fair_ms = 300

// A step that was noticed is early or late for the nearest fair chance.
type Timing = silent | early(Span, ms: Int) | late(Span, ms: Int) | no_fair_chance

// How far `at` is from the chance's nearest silent moment.
fn gap(chance: Span, at: Int) -> Int { max(chance.from - at, at - (chance.until - 1)) }

// No other chance of 0.3 s has a silent moment within `ms` of `at`, but for a later one that ties.
spec fn is_nearest(chance: Span, ms: Int, at: Int, found: [Span]) -> Bool {
  found.has(chance) and chance.until - chance.from >= 300 and every other in found {
    every moment in other.from..other.until {
      away = (moment - at).abs()
      other.until - other.from < 300 or away > ms or (away == ms and other.from >= chance.from)
    }
  }
}

fn judge(at: Int, found: [Span]) -> Timing {
  claim (result == :silent) == is_within(found, at)
  claim match result {
    :silent => true
    :early(chance, ms) => ms > 0 and at + ms == chance.from and is_nearest(chance, ms, at, found)
    :late(chance, ms) =>
      ms > 0 and at - ms == chance.until - 1 and is_nearest(chance, ms, at, found)
    :no_fair_chance => every chance in found { chance.until - chance.from < 300 }
  }

  if found.any(chance => chance.from <= at < chance.until) { return :silent }
  fair = found.filter(chance => chance.until - chance.from >= fair_ms)
  nearest = fair.min_by(chance => (gap(chance, at), chance.from)) else return :no_fair_chance
  if at < nearest.from {
    :early(nearest, gap(nearest, at))
  } else {
    :late(nearest, gap(nearest, at))
  }
}

// The line for step `number`, which landed `at` and had these chances.
pub fn line(number: Int, at: Int, found: [Span]) -> Text {
  match judge(at, found) {
    :silent => "Step {number} was silent."
    :early(chance, ms) => "Step {number} was {seconds(ms)} early. {advice(chance)}"
    :late(chance, ms) => "Step {number} was {seconds(ms)} late. {advice(chance)}"
    :no_fair_chance => "Step {number} had no fair chance. Try another stride."
  }
}

fn advice(chance: Span) -> Text {
  (first, last) = in_tenths(chance)
  "Silent from {seconds(first)} to {seconds(last)}."
}

// The chance's first and last silent moments that are whole tenths of a second.
fn in_tenths(chance: Span) -> (Int, Int) {
  claim result.0 % 100 == 0 and result.1 % 100 == 0
  claim result.0 - 100 < chance.from <= result.0 and result.1 < chance.until <= result.1 + 100
  claim if chance.until - chance.from >= 300 { result.0 < result.1 }

  (chance.from.ceil_div(100) * 100, (chance.until - 1).floor_div(100) * 100)
}
