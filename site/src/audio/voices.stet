// What everything sounds like. Each voice is a few tones, which speaker.stet plays.
import math { pi, tau }
import ../rules/hearing { max_stride }
import ../rules/noises { Noise }

pub type Timbre = pure | reedy | breath

// `pitch` and `loudness` are curves that are spread over the tone's length. `throat` is the
// frequency that it resonates at. Times are in seconds.
pub data Tone {
  timbre: Timbre,
  length: F64,
  loudness: List<F64>,
  pitch: List<F64> = [],
  throat: F64? = none,
  delay: F64 = 0.0,
}

const curve_points = 160

fn curve(shape: fn(F64) -> F64) -> List<F64> {
  List.filled_by(curve_points, i => shape(F64(i) / F64(curve_points - 1)))
}

fn struck(volume: F64) -> List<F64> { curve(t => volume * min(t * 100.0, 1.0) * (1.0 - t).powi(3)) }

fn held(volume: F64) -> List<F64> {
  curve(t => volume * min(min(t * 14.0, (1.0 - t) * 6.0), 1.0))
}

// Wet rubber sticks and slips, so the pitch judders as it climbs. The left shoe asks a question,
// and the right one is disappointed by the answer. Both end in a squelch.
pub fn shoe(stride: Int, count: Int) -> List<Tone> {
  effort = F64(stride) / F64(max_stride)
  length = 0.1 + 0.3 * effort
  base = 1050.0 - 420.0 * effort + F64(count * 67 % 190)
  pitch = curve(t => {
    swoop = if count % 2 == 0 { t * t * 1.1 } else { (t.sqrt() * pi).sin() * 0.7 }
    base * (1.0 + swoop + 0.13 * (t * length * 43.0).floor_mod(1.0))
  })

  volume = 0.1 + 0.2 * effort
  [
    Tone { timbre: :reedy, length, loudness: held(volume), pitch, throat: 2100.0 },
    Tone {
      timbre: :reedy,
      length,
      loudness: held(volume * 0.6),
      pitch: pitch.map(hz => hz * 0.515),
      throat: 950.0,
    },
    Tone {
      timbre: :breath,
      length: 0.16,
      loudness: struck(volume * 2.0),
      throat: 1300.0,
      delay: length * 0.8,
    },
    Tone {
      timbre: :pure,
      length: 0.08,
      loudness: struck(volume),
      pitch: [220.0, 700.0],
      delay: length,
    },
  ]
}

pub fn of(noise: Noise) -> List<Tone> {
  length = F64(noise.length) / 1000.0
  match noise {
    :cough => bark(0.0, 0.25) + bark(0.28, 0.3) + bark(0.62, 0.55)
    :sneeze =>
      bark(0.08, 0.5) + [Tone { timbre: :breath, length, loudness: struck(0.9), throat: 3800.0 }]
    :hymnbook => thud(150.0, 0.35)
    :door => thud(85.0, length)
    :baby => [wail(length)]
    :bell =>
      [0.5, 1.0, 1.19, 1.5, 2.0, 2.52, 3.01, 4.1].map(partial => chime(220.0, partial, length))
    :organ => [87.3, 174.6, 220.0, 261.6, 349.2].map(hz => pipe(hz, 0.0, length))
    :stomach => [gurgle(length)]
  }
}

pub fn tutting() -> List<Tone> {
  [0.1, 0.3].map(delay => Tone {
    timbre: :breath,
    length: 0.07,
    loudness: struck(0.9),
    throat: 4200.0,
    delay,
  })
}

// "Here comes the bride", or the same rhythm as a funeral march.
pub fn ending(is_success: Bool) -> List<Tone> {
  (first, rest) = if is_success { (349.2, 466.2) } else { (116.5, 116.5) }
  [pipe(first, 0.3, 0.45), pipe(rest, 0.8, 0.33), pipe(rest, 1.17, 0.12), pipe(rest, 1.3, 0.9)]
}

fn bark(delay: F64, length: F64) -> List<Tone> {
  [
    Tone { timbre: :breath, length, loudness: struck(2.0), throat: 620.0, delay },
    Tone {
      timbre: :reedy,
      length,
      loudness: struck(0.5),
      pitch: [170.0, 95.0],
      throat: 480.0,
      delay,
    },
  ]
}

fn thud(hz: F64, length: F64) -> List<Tone> {
  [
    Tone { timbre: :pure, length, loudness: struck(0.7), pitch: [hz, hz * 0.4] },
    Tone { timbre: :breath, length: length * 0.5, loudness: struck(2.2), throat: hz * 4.0 },
  ]
}

fn wail(length: F64) -> Tone {
  pitch = curve(t => 390.0 + 140.0 * (t * pi).sin() + 16.0 * (t * 12.0 * tau).sin())
  Tone { timbre: :reedy, length, loudness: held(0.35), pitch, throat: 1300.0 }
}

fn chime(note: F64, partial: F64, length: F64) -> Tone {
  hz = note * partial
  Tone {
    timbre: :pure,
    length: 1.8 * length / partial.sqrt(),
    loudness: struck(0.09),
    pitch: [hz, hz],
  }
}

fn pipe(hz: F64, delay: F64, length: F64) -> Tone {
  Tone { timbre: :reedy, length, loudness: held(0.16), pitch: [hz, hz], throat: hz * 2.0, delay }
}

fn gurgle(length: F64) -> Tone {
  pitch = curve(t => 60.0 + 70.0 * t * t + 28.0 * (t * t * 70.0).sin())
  Tone { timbre: :reedy, length, loudness: held(0.7), pitch, throat: 260.0 }
}
