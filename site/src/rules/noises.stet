// The sounds that can cover a squeak, and the warning that each one gives.
import ./geometry { Point, Wall }
import ./sound { Ms, Wave }

pub const warning_ms = 2000

pub table Noise | label: Str        | omen: Str                 | outburst: Str | length: Int | reach: Int {
  cough         | "cough"           | "a tickle in the throat"  | "A-HEM"       | 1200        | 1500
  sneeze        | "sneeze"          | "ah… ah…"                 | "TCHOO"       | 1000        | 1900
  hymnbook      | "hymnbook"        | "a hymnbook slides"       | "THUD"        | 900         | 2100
  baby          | "baby"            | "a lip trembles"          | "WAAAH"       | 1700        | 1600
  door          | "door"            | "the door swings"         | "BOOM"        | 1300        | 2200
  bell          | "bell"            | "the rope is pulled"      | "DONG"        | 2200        | 2900
  organ         | "organ"           | "the bellows fill"        | "PAAARP"      | 2000        | 2000
  stomach       | "groom's stomach" | "the groom skipped lunch" | "grrrlp"      | 1500        | 1400
}

// No sound is due so early in the service that its warning would be cut short.
pub data Cue { noise: Noise, place: Point, at: Ms } where at >= warning_ms

// A cue's sound, or one of its echoes.
pub data Cover { cue: Cue, wave: Wave }

pub fn Cue.covers(self, walls: [Wall]) -> List<Cover> {
  claim every cover in result { cover.cue == self and cover.wave.start == @at }

  direct = Wave { center: @place, start: @at, length: @noise.length, reach: @noise.reach }
  direct.with_echoes(walls).map(wave => Cover { cue: self, wave })
}

pub fn covers_of(cues: [Cue], walls: [Wall]) -> List<Cover> {
  claim every cover in result { cues.has(cover.cue) and cover.wave.start == cover.cue.at }

  var covers = List<Cover>()
  for cue in cues { covers.append(cue.covers(walls)) }
  covers
}

pub fn warnings_at(cues: [Cue], now: Ms) -> List<Cue> {
  // There are no false alarms.
  claim every cue in result { cues.has(cue) and now < cue.at <= now + 2000 }

  cues.filter(cue => cue.at - warning_ms <= now < cue.at)
}

pub proof fn every_cover_gives_two_seconds_of_warning(cues: [Cue], walls: [Wall], now: Ms) {
  claim every cover in covers_of(cues, walls) {
    if cover.wave.start - 2000 <= now < cover.wave.start { warnings_at(cues, now).has(cover.cue) }
  }
}
