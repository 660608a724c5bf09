// The draftsman's notes, which say what went wrong with a step and what he thinks of it.
import ./hearing { Arrival, is_drowned }
import ./noises { Cover, Noise }
import ./seating { Listener }
import ./units { seconds }
import ./walk { Walk }

// A sound that's missed by more than this wasn't being aimed for.
const near_miss_ms = 1500

type Miss = early(Noise, ms: Int) | late(Noise, ms: Int) | too_faint(Noise) | uncovered

pub data Note { key number: Int, mistake: Arrival, finding: Text, remark: Text }

pub fn notes_on(walk: Walk) -> List<Note> {
  var notes = List<Note>()
  for index, mistake in walk.mistakes() {
    miss = diagnose(mistake, walk.covers)
    route = if mistake.wave.off is none { "" } else { ", off the marble" }
    finding = "{witness(mistake.listener)}{route}: {describe(miss)}."

    // The choice varies from nave to nave, and from one note to the next.
    choices = remarks(mistake, miss)
    remark = choices[(index + walk.nave.seating.rows) % choices.size]
    notes.push(Note { number: index + 1, mistake, finding, remark })
  }

  notes
}

// What has to be so for a finding to be true.
spec fn is_true_of(miss: Miss, mistake: Arrival, covers: [Cover]) -> Bool {
  ear = mistake.listener.ear
  is_bare = every cover in covers { not cover.wave.is_washing_over(ear, mistake.at) }
  if miss == :uncovered { return is_bare }
  any cover in covers {
    margin = cover.wave.loudness_at(ear) - mistake.loudness
    first = cover.wave.arrival_at(ear)
    last = first + cover.wave.length - 1
    match miss {
      :early(noise, ms) =>
        noise == cover.cue.noise and is_bare and margin > 0 and 0 < ms == first - mistake.at
      :late(noise, ms) =>
        noise == cover.cue.noise and is_bare and margin > 0 and 0 < ms == mistake.at - last
      :too_faint(noise) =>
        noise == cover.cue.noise and is_loudest(cover, covers, mistake) and margin < 0
      :uncovered => false
    }
  }
}

spec fn is_loudest(cover: Cover, covers: [Cover], mistake: Arrival) -> Bool {
  ear = mistake.listener.ear
  cover.wave.is_washing_over(ear, mistake.at) and every other in covers {
    if other.wave.is_washing_over(ear, mistake.at) {
      other.wave.loudness_at(ear) <= cover.wave.loudness_at(ear)
    }
  }
}

fn diagnose(mistake: Arrival, covers: [Cover]) -> Miss {
  spec is_noticed = not is_drowned(covers, mistake.listener.ear, mistake.loudness, mistake.at)
  claim if is_noticed { is_true_of(result, mistake, covers) }

  ear = mistake.listener.ear
  if covers.first_where(cover => cover.wave.is_washing_over(ear, mistake.at)) is some(weak) {
    return :too_faint(weak.cue.noise)
  }

  var nearest = Miss.uncovered, gap = near_miss_ms + 1
  for cover in covers {
    if cover.wave.loudness_at(ear) <= mistake.loudness { continue }
    wait = Int(cover.wave.arrival_at(ear)) - mistake.at
    miss = if wait > 0 { wait } else { 1 - wait - cover.wave.length }
    if miss >= gap { continue }
    gap = miss
    nearest = if wait > 0 { :early(cover.cue.noise, miss) } else { :late(cover.cue.noise, miss) }
  }

  nearest
}

fn witness(listener: Listener) -> Text {
  match listener.role {
    :guest => "Row {listener.row}"
    :aunt(name) => "Aunt {name}"
    :bride => "The bride"
    :groom => "The groom"
    :vicar => "The vicar"
  }
}

fn describe(miss: Miss) -> Text {
  match miss {
    :early(noise, ms) => "{seconds(ms)} ahead of the {noise.label}"
    :late(noise, ms) => "{seconds(ms)} behind the {noise.label}"
    :too_faint(noise) => "louder there than the {noise.label}"
    :uncovered => "no cover at all"
  }
}

fn remarks(mistake: Arrival, miss: Miss) -> [Str; 4] {
  if mistake.wave.off is not none {
    return [
      "Marble performing as specified.",
      "Squeak issued in duplicate.",
      "The wall has passed it on.",
      "Angle of incidence equals angle of disgrace.",
    ]
  }

  match miss {
    :too_faint(_) => [
      "Cover not rated for this load.",
      "Shoe exceeds the noise provided.",
      "A shorter stride was available.",
      "That sound was not structural.",
    ]
    _ if mistake.listener.role is :aunt(_) => [
      "This will come up at Christmas.",
      "Hat observed to rotate.",
      "Will to be redrawn.",
      "Lips pursed beyond design limit.",
    ]
    :early(_, _) => [
      "First time early all day.",
      "Squeak delivered ahead of schedule.",
      "Cover to follow separately.",
      "Keenness noted, if belated.",
    ]
    :late(_, _) => [
      "Late again. A pattern emerges.",
      "Consistent with time of arrival.",
      "The sound did wait.",
      "Punctuality: see previous drawings.",
    ]
    :uncovered => [
      "No duck is shown on the drawings.",
      "Acoustics confirmed excellent.",
      "Silence was load-bearing.",
      "Shoes not to specification.",
    ]
  }
}
