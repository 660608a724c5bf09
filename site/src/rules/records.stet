// The best walk on each sheet, which is kept between visits.
import json { Json }
import ./sheets { Sheet }
import ./walk { Walk }

pub data Score { notes: Int, ms_to_spare: Int } where 0 <= notes and 0 <= ms_to_spare
pub Score is Json

pub fn score_of(walk: Walk) -> Score? {
  // Only a walk that got you seated, and was never taken up again, has a score to record.
  claim (result is not none) == (walk.outcome is some(:silent | :noted) and not walk.is_tracing)

  outcome = try walk.outcome
  if walk.is_tracing or not outcome.is_success() { return none }
  Score { notes: walk.mistakes().size, ms_to_spare: walk.time_to_spare() }
}

// A quieter walk always wins, and time only breaks a tie.
fn Score.beats(self, other: Score) -> Bool {
  if @notes == other.notes { @ms_to_spare > other.ms_to_spare } else { @notes < other.notes }
}

pub data Records { best: Map<Text, Score> = Map() }
pub Records is Json

pub fn Records.of(self, sheet: Sheet) -> Score? { @best.get(sheet.name) }

spec fn is_as_good(score: Score, other: Score) -> Bool {
  score.notes < other.notes
    or (score.notes == other.notes and score.ms_to_spare >= other.ms_to_spare)
}

pub fn Records.add(edit self, sheet: Sheet, score: Score) {
  claim @best.get(sheet.name) is some(kept) and is_as_good(kept, score)

  // No record is ever lost, made worse or made up.
  claim every name, before in old @best {
    @best.get(name) is some(kept) and is_as_good(kept, before)
  }

  claim every name, kept in @best {
    (old @best).get(name) == kept or (name == sheet.name and kept == score)
  }

  if @of(sheet) is some(best) and not score.beats(best) { return }
  @best[sheet.name] = score
}

pub fn Records.first_unfinished(self) -> Sheet {
  Sheet.all.first_where(sheet => @of(sheet) is none) else :chapel
}
