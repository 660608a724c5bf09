// Gives a voice to whatever happens in a walk.
import storage
import ../rules/ending { Outcome }
import ../rules/geometry { distance }
import ../rules/walk { Walk }
import ./speaker { Speaker }
import ./voices { Tone }

live setting = storage.slot("sound", true)
pub live is_on = @setting.value

pub fn toggle() { @setting.set(not @is_on) }

fn play(tones: [Tone]) {
  if @is_on { Speaker.play(tones) }
}

// Plays the noises and the tuts that have come due after `since`.
pub fn catch_up(walk: Walk, since: Int) {
  for cue in walk.nave.cues {
    if since < cue.at <= walk.now { play(voices.of(cue.noise)) }
  }

  if walk.mistakes().any(mistake => mistake.at > since) { play(voices.tutting()) }
}

pub fn last_step(walk: Walk) {
  step = walk.steps.last() else return
  play(voices.shoe(distance(step.from, step.to), walk.steps.size))
}

pub fn ending(outcome: Outcome) { play(voices.ending(outcome.is_success())) }
