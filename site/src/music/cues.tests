test "a pluck sounds at its pitch, with its bass note if it has one" {
  loudest = tones(:pluck(69, 45)).sorted_by(tone => -tone.loudness)
  expect [loudest[0].hertz, loudest[1].hertz] == [440.0, 110.0]
  expect tones(:pluck(69, none)).all(tone => tone.hertz >= 440.0)
}

// Web Audio throws if it's asked to ramp to zero or back in time.
test "every tone is one that a browser can play and a person can hear" {
  cue = each(Cue.pluck(90, 43), :latch, :handover, :gasp, :call, :pop, :coins, :fanfare, :lament)
  for tone in tones(cue) {
    expect 0.0 < tone.loudness <= 1.0 and 0.0 < tone.attack < tone.length
    expect [tone.hertz, tone.hertz * tone.glide].all(hertz => 40.0 <= hertz <= 16_000.0)
  }
}
