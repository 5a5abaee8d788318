// Every sound that the game makes, written out as plain tones for the synthesizer.

// Pitches are MIDI numbers.
pub type Cue =
  | pluck(pitch: Int, bass: Int?)
  | latch
  | handover
  | gasp
  | call
  | pop
  | coins
  | fanfare
  | lament

pub type Wave = sine | triangle | sawtooth | noise

// A tone swells for `attack` seconds, and has died away after `length`. Meanwhile its frequency is
// multiplied by `glide`, and wavers by `wobble` cents. For noise, it's the center of the band.
pub data Tone {
  hertz: F64,
  loudness: F64,
  length: F64,
  wave: Wave = :sine,
  delay: F64 = 0.0,
  attack: F64 = 0.002,
  glide: F64 = 1.0,
  wobble: F64 = 0.0,
}

pub fn tones(cue: Cue) -> List<Tone> {
  match cue {
    :pluck(pitch, bass) => ratchet() + tine(pitch, 0.3) + (bass.map(low => tine(low, 0.2)) else [])
    :latch => [click(1800.0, 0.5), click(900.0, 0.7, delay: 0.09), thud(0.3, delay: 0.09)]
    :handover => [click(700.0, 0.5), thud(0.2)]
    :gasp => gasp()
    :call => challenge()
    :pop => pop()
    :coins => arpeggio([91, 96, 100, 103], 0.06, 0.09)
    :fanfare => arpeggio([72, 76, 79, 84, 79, 84, 88, 91, 96], 0.12, 0.22)
    :lament => arpeggio([79, 78, 77, 76, 75, 72, 60], 0.2, 0.2)
  }
}

fn hertz_of(pitch: Int) -> F64 { 440.0 * (2.0).pow(F64(pitch - 69) / 12.0) }

// A steel tooth that's fixed at one end has an overtone at 6.27 times its pitch, which dies fast.
// That's the "ting" of a music box. A second tooth, a hair sharp, makes it shimmer.
fn tine(pitch: Int, loudness: F64, delay: F64 = 0.0) -> List<Tone> {
  hertz = hertz_of(pitch)
  [
    Tone { hertz, loudness, length: 2.4, delay },
    Tone { hertz: hertz * 1.003, loudness: loudness * 0.3, length: 1.8, delay },
    Tone { hertz: hertz * 2.0, loudness: loudness * 0.18, length: 0.8, delay },
    Tone { hertz: min(hertz * 6.27, 16_000.0), loudness: loudness * 0.2, length: 0.2, delay },
  ]
}

fn arpeggio(pitches: [Int], spacing: F64, loudness: F64) -> List<Tone> {
  var all = List<Tone>()
  for i, pitch in pitches { all.append(tine(pitch, loudness, delay: F64(i) * spacing)) }
  all
}

fn click(hertz: F64, loudness: F64, delay: F64 = 0.0) -> Tone {
  Tone { wave: :noise, hertz, loudness, length: 0.04, delay }
}

fn thud(loudness: F64, delay: F64 = 0.0) -> Tone {
  Tone { hertz: 170.0, glide: 0.35, loudness, length: 0.22, delay }
}

fn ratchet() -> List<Tone> {
  List.filled_by(3, i => click(2600.0, 0.1, delay: F64(i) * 0.06))
}

// A sharp breath in, over the diminished chord of a silent film's villain.
fn gasp() -> List<Tone> {
  breath = Tone { wave: :noise, hertz: 900.0, glide: 2.6, loudness: 0.7, attack: 0.2, length: 0.45 }
  chord = [50, 56, 59, 65].map(pitch => {
    Tone {
      wave: :sawtooth,
      hertz: hertz_of(pitch),
      loudness: 0.1,
      delay: 0.18,
      attack: 0.03,
      length: 1.8,
      wobble: 22.0,
    }
  })

  chord + [breath]
}

// A drum roll, which lets the gasp's breath be heard, and then two rising notes on a bugle.
fn challenge() -> List<Tone> {
  drum = List.filled_by(9, i => click(1500.0, 0.2 + 0.05 * F64(i), delay: 0.05 * F64(i)))
  bugle = [(67, 0.5, 0.25), (74, 0.68, 1.1)].map(((pitch, delay, length)) => {
    Tone { wave: :sawtooth, hertz: hertz_of(pitch), loudness: 0.22, delay, attack: 0.02, length }
  })

  drum + bugle + [thud(0.5, delay: 0.5)]
}

// The lid bangs, the spring twangs, and Jack cackles.
fn pop() -> List<Tone> {
  bang = Tone { wave: :noise, hertz: 1400.0, glide: 0.3, loudness: 0.9, length: 0.3 }
  spring = Tone {
    wave: :triangle,
    hertz: 130.0,
    glide: 3.0,
    wobble: 450.0,
    loudness: 0.4,
    length: 1.5,
  }

  cackle = List.filled_by(5, i => {
    Tone {
      wave: :sawtooth,
      hertz: 620.0 - 45.0 * F64(i),
      glide: 0.75,
      loudness: 0.09,
      delay: 0.55 + 0.14 * F64(i),
      attack: 0.025,
      length: 0.25,
    }
  })

  cackle + [bang, thud(0.6), spring]
}
