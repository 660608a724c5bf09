test "every tone fades in and out, so that none clicks, and has a pitch that can be played" {
  tones =
    Noise.all.flat_map(noise => of(noise)) + shoe(35, 0) + shoe(150, 1) + tutting() + ending(true)
  for tone in tones {
    expect tone.length > 0.0 and tone.loudness.first() == 0.0 and tone.loudness.last() == 0.0
    expect tone.timbre == :breath or tone.pitch.size >= 2
    expect tone.pitch.all(hz => 20.0 < hz < 5000.0)
  }
}
