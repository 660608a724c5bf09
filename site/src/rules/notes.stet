// The draftsman's notes, which say what went wrong with a step and what he thinks of it.
import ./geometry { distance }
import ./hearing { Arrival, min_stride }
import ./noises { Cover, Noise }
import ./seating { Listener }
import ./sound { ms_per_cm }
import ./units { seconds }
import ./walk { Walk }

// A sound that's missed by more than this wasn't being aimed for.
const near_miss_ms = 1500

type Miss =
  | early(Noise, ms: Int)
  | late(Noise, ms: Int)
  | too_faint(Noise)
  | tied(Noise)
  | uncovered

pub data Note { key number: Int, mistake: Arrival, finding: Text, remark: Text }

pub fn notes_on(walk: Walk) -> List<Note> {
  var notes = List<Note>()
  for index, mistake in walk.mistakes() {
    miss = diagnose(mistake, walk.covers)
    route = if mistake.wave.off is none { "" } else { ", off the marble" }
    finding = "{witness(mistake.listener)}{route}: {describe(miss)}."

    // The choice varies from nave to nave, and from one note to the next.
    choices = remarks(mistake, miss)
    remark = choices[(index + walk.nave.seating.rows) % choices.size]
    notes.push(Note { number: index + 1, mistake, finding, remark })
  }

  notes
}

// How long after the squeak this sound first gets to the same ear.
spec fn lag(cover: Cover, mistake: Arrival) -> Int {
  cover.wave.start + distance(cover.wave.center, mistake.listener.ear) * ms_per_cm - mistake.at
}

// How much louder than the squeak it is there.
spec fn margin(cover: Cover, mistake: Arrival) -> Int {
  cover.wave.loudness_at(mistake.listener.ear) - mistake.loudness
}

spec fn is_on_the_ear(cover: Cover, mistake: Arrival) -> Bool {
  cover.wave.loudness_at(mistake.listener.ear) > 0 and 0 <= -lag(cover, mistake) < cover.wave.length
}

// What has to be so for a finding to be true.
spec fn is_true_of(miss: Miss, mistake: Arrival, covers: [Cover]) -> Bool {
  is_bare = every cover in covers { not is_on_the_ear(cover, mistake) }
  if miss == :uncovered { return is_bare }
  any cover in covers {
    (noise, lead) = (cover.cue.noise, margin(cover, mistake))
    is_loudest = is_on_the_ear(cover, mistake) and every other in covers {
      if is_on_the_ear(other, mistake) { margin(other, mistake) <= lead }
    }

    (first, last) = (lag(cover, mistake), lag(cover, mistake) + cover.wave.length - 1)
    match miss {
      :early(named, ms) => named == noise and is_bare and lead > 0 and 0 < ms == first
      :late(named, ms) => named == noise and is_bare and lead > 0 and 0 < ms == -last
      :too_faint(named) => named == noise and is_loudest and lead < 0
      :tied(named) => named == noise and is_loudest and lead == 0
      :uncovered => false
    }
  }
}

fn diagnose(mistake: Arrival, covers: [Cover]) -> Miss {
  // A walk's mistakes are all squeaks that were audible, and that nothing drowned.
  spec is_noticed = mistake.loudness > 0 and every cover in covers {
    if is_on_the_ear(cover, mistake) { margin(cover, mistake) <= 0 }
  }

  claim if is_noticed { is_true_of(result, mistake, covers) }

  ear = mistake.listener.ear
  on_the_ear = covers.filter(cover => cover.wave.is_washing_over(ear, mistake.at))
  if on_the_ear.max_by(cover => cover.wave.loudness_at(ear)) is some(loudest) {
    is_tie = loudest.wave.loudness_at(ear) == mistake.loudness
    return if is_tie { :tied(loudest.cue.noise) } else { :too_faint(loudest.cue.noise) }
  }

  var nearest = Miss.uncovered, gap = near_miss_ms + 1
  for cover in covers {
    if cover.wave.loudness_at(ear) <= mistake.loudness { continue }
    wait = Int(cover.wave.arrival_at(ear)) - mistake.at
    miss = if wait > 0 { wait } else { 1 - wait - cover.wave.length }
    if miss >= gap { continue }
    gap = miss
    nearest = if wait > 0 { :early(cover.cue.noise, miss) } else { :late(cover.cue.noise, miss) }
  }

  nearest
}

pub fn witness(listener: Listener) -> Text {
  match listener.role {
    :guest => "Row {listener.row}"
    :aunt(name) => "Aunt {name}"
    :bride => "The bride"
    :groom => "The groom"
    :vicar => "The vicar"
  }
}

fn describe(miss: Miss) -> Text {
  match miss {
    :early(noise, ms) => "{seconds(ms)} ahead of the {noise.label}"
    :late(noise, ms) => "{seconds(ms)} behind the {noise.label}"
    :too_faint(noise) => "louder there than the {noise.label}"
    :tied(noise) => "as loud there as the {noise.label}"
    :uncovered => "no cover at all"
  }
}

fn remarks(mistake: Arrival, miss: Miss) -> [Str; 4] {
  if mistake.wave.off is not none {
    return [
      "Marble performing as specified.",
      "Squeak issued in duplicate.",
      "The wall has passed it on.",
      "Angle of incidence equals angle of disgrace.",
    ]
  }

  is_shortest = mistake.wave.reach == hearing.squeak(mistake.wave.center, min_stride, 0).reach
  match miss {
    :too_faint(_) | :tied(_) => [
      "Cover not rated for this load.",
      if miss is :tied(_) { "No margin of safety." } else { "Shoe exceeds the noise provided." },
      if is_shortest {
        "No shorter stride was available."
      } else {
        "A shorter stride was available."
      },
      "That sound was not structural.",
    ]
    _ if mistake.listener.role is :aunt(_) => [
      "This will come up at Christmas.",
      "Hat observed to rotate.",
      "Will to be redrawn.",
      "Lips pursed beyond design limit.",
    ]
    :early(_, _) => [
      "First time early all day.",
      "Squeak delivered ahead of schedule.",
      "Cover to follow separately.",
      "Keenness noted, if belated.",
    ]
    :late(_, _) => [
      "Late again. A pattern emerges.",
      "Consistent with time of arrival.",
      "The sound did wait.",
      "Punctuality: see previous drawings.",
    ]
    :uncovered => [
      "No duck is shown on the drawings.",
      "Acoustics confirmed excellent.",
      "Silence was load-bearing.",
      "Shoes not to specification.",
    ]
  }
}
