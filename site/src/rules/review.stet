// Going over a walk: the moment that's shown, and the step that's chosen.
import ./chances { Span }
import ./chart { Chart }
import ./geometry { distance }
import ./sound { Ms }
import ./timing
import ./walk { Walk }

pub type Review { pub readonly walk: Walk, pub readonly chosen: Int, pub readonly moment: Ms }
  claim 0 <= @chosen < @walk.steps.size and @moment <= @walk.now
  // Looking changes nothing.
  claim every method { identical(@walk, old @walk) }

// It opens as the latest note was earned, or else as the last step landed.
pub fn open(take walk: Walk) -> Review? {
  claim (result is none) == (old walk).steps.is_empty()
  claim if result is some(review) { identical(review.walk, old walk) }

  last = try walk.steps.last()
  latest = walk.mistakes().last()
    else return Review { chosen: walk.steps.size - 1, moment: last.at, walk }
  chosen = walk.steps.find_where(step => step.mistake() == latest) else panic("no step made it")
  Review { chosen, moment: latest.at, walk }
}

// The slider stops at each end.
pub fn Review.go_to(edit self, moment: Int) {
  claim @chosen == old @chosen
  claim if 0 <= moment <= @walk.now { @moment == moment }

  @moment = moment.clamp(0, @walk.now)
}

pub fn Review.can_choose(self, index: Int) -> Bool { 0 <= index < @walk.steps.size }

pub fn Review.choose(edit self, index: Int) {
  if not @can_choose(index) { return }
  @moment = @walk.steps[index].at
  @chosen = index
}

pub fn Review.shown(self) -> Walk { @walk.traced_to(@moment) }

// The walk as it was at the landing before the chosen step, or at the door.
pub fn Review.before_the_step(self) -> Walk {
  @walk.traced_to(if @chosen == 0 { 0 } else { @walk.steps[@chosen - 1].at })
}

// The foot is lifted as soon as it has recovered.
fn Review.chances(self) -> List<Span> {
  step = @walk.steps[@chosen]
  chances.ahead(@before_the_step(), step.to, distance(step.from, step.to))
}

pub fn Review.chart(self) -> Chart {
  landing = Int(@walk.steps[@chosen].at)
  Chart(@chances(), landing - chart.length_ms / 2, landing)
}

pub fn Review.line(self) -> Text {
  timing.line(@chosen + 1, @walk.steps[@chosen].at, @chances())
}
