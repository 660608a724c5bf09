// The sounds that can cover a squeak, and the warning that each one gives.
import ./geometry { Point, Wall }
import ./sound { Ms, Wave }

pub const warning_ms = 2000

pub table Noise | label: Str        | warning: Str              | outburst: Str | length: Int | reach: Int {
  cough         | "cough"           | "a tickle in the throat"  | "A-HEM"       | 1200        | 1500
  sneeze        | "sneeze"          | "ah… ah…"                 | "TCHOO"       | 1000        | 1900
  hymnbook      | "hymnbook"        | "a hymnbook slides"       | "THUD"        | 900         | 2100
  baby          | "baby"            | "a lip trembles"          | "WAAAH"       | 1700        | 1600
  door          | "door"            | "the door swings"         | "BOOM"        | 1300        | 2200
  bell          | "bell"            | "the rope is pulled"      | "DONG"        | 2200        | 2900
  organ         | "organ"           | "the bellows fill"        | "PAAARP"      | 2000        | 2000
  stomach       | "groom's stomach" | "the groom skipped lunch" | "grrrlp"      | 1500        | 1400
}

// No sound is due so early in the service that its warning would be cut short.
pub data Cue { noise: Noise, place: Point, at: Ms } where at >= warning_ms

// Something that makes a noise, such as the bell. The timetable has a cue for each time it does.
pub data Source { noise: Noise, place: Point }

pub fn Cue.source(self) -> Source { Source { noise: @noise, place: @place } }

// A cue's sound, or one of its echoes.
pub data Cover { cue: Cue, wave: Wave }

// The wave is the cue's own sound, or with a wall, its echo off that wall.
spec fn is_made_by(wave: Wave, cue: Cue, off: Wall?) -> Bool {
  is_in_place = if off is some(wall) {
    geometry.is_mirror_image(wave.center, cue.place, wall)
  } else {
    wave.center == cue.place
  }

  is_in_place
    and wave.off == off
    and wave.start == cue.at
    and wave.length == cue.noise.length
    and wave.reach == cue.noise.reach
}

spec fn is_real(cover: Cover, walls: [Wall]) -> Bool {
  is_made_by(cover.wave, cover.cue, cover.wave.off)
    and if cover.wave.off is some(wall) { walls.has(wall) }
}

spec fn has_cover(covers: [Cover], cue: Cue, off: Wall?) -> Bool {
  any cover in covers { cover.cue == cue and cover.wave.off == off }
}

spec fn sounds_and_echoes(covers: [Cover], cue: Cue, walls: [Wall]) -> Bool {
  has_cover(covers, cue, none) and every wall in walls { has_cover(covers, cue, wall) }
}

// The covers are each cue's sound and its echo off each wall, and nothing else.
pub spec fn keeps_to_timetable(covers: [Cover], cues: [Cue], walls: [Wall]) -> Bool {
  is_sound = every cover in covers { cues.has(cover.cue) and is_real(cover, walls) }
  is_complete = every cue in cues { sounds_and_echoes(covers, cue, walls) }
  is_sound and is_complete
}

pub fn Cue.covers(self, walls: [Wall]) -> List<Cover> {
  claim every cover in result { cover.cue == self and is_real(cover, walls) }
  claim sounds_and_echoes(result, self, walls)

  direct = Wave { center: @place, start: @at, length: @noise.length, reach: @noise.reach }
  direct.with_echoes(walls).map(wave => Cover { cue: self, wave })
}

pub fn covers_of(cues: [Cue], walls: [Wall]) -> List<Cover> {
  claim keeps_to_timetable(result, cues, walls)

  var covers = List<Cover>()
  for cue in cues { covers.append(cue.covers(walls)) }
  covers
}

pub fn warnings_at(cues: [Cue], now: Ms) -> List<Cue> {
  // There are no false alarms.
  claim every cue in result { cues.has(cue) and now < cue.at <= now + 2000 }

  cues.filter(cue => cue.at - warning_ms <= now < cue.at)
}

pub proof fn every_cover_gives_two_seconds_of_warning(cues: [Cue], walls: [Wall], now: Ms) {
  claim every cover in covers_of(cues, walls) {
    if cover.wave.start - 2000 <= now < cover.wave.start { warnings_at(cues, now).has(cover.cue) }
  }
}
