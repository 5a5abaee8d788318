// Composes a jig of eight bars, with four notes to a bar.
import random { Rng }
import ../rules/cards { Note, tune_length }

pub const notes_per_bar = 4
pub const top_step = 9

// A pitch, counted in steps of the scale from the keynote.
pub type Step = Int where 0 <= it <= top_step

// One pin on the music box's drum. The first of each bar also plucks a bass note.
pub data Pin { step: Step, eighths: Int, bass: Step? }

pub data Tune { title: Text, keynote: Int, is_minor: Bool, pins: List<Pin> }
  where pins.size == tune_length

// The chord of each bar, by its root. The fifth and sixth bars repeat the first two.
const progressions: List<List<Step>> = [
  [0, 4, 0, 4, 0, 4, 3, 0],
  [0, 3, 0, 4, 0, 3, 4, 0],
  [0, 5, 3, 4, 0, 5, 4, 0],
  [0, 0, 3, 4, 0, 0, 4, 0],
]

// Each rhythm fills a bar of six eighths.
const rhythms: List<List<Int>> = [[2, 1, 2, 1], [2, 1, 2, 1], [1, 1, 1, 3], [3, 1, 1, 1]]
const closing_rhythm: List<Int> = [1, 1, 1, 3]

const moods: List<Text> = [
  "Nervous", "Crooked", "Sleepless", "Dapper", "Guilty", "Wobbly", "Midnight", "Tiptoeing",
]

const subjects: List<Text> = [
  "Teapot", "Weasel", "Duchess", "Lodger", "Thimble", "Magpie", "Burglar", "Pudding",
]

const dances: List<Text> = ["Jig", "Lullaby", "Caper", "Serenade", "Frolic", "Farewell"]

// Composing is random, so once in a few million games it repeats itself, and has to try again.
pub fn compose_unlike(heard: [Tune], fresh: Rng) -> Tune {
  claim every other in heard { result.differs_from(other) }

  var rng = fresh
  loop {
    tune = compose(edit rng)
    if not heard.any(other => has_same_steps(tune, other)) { return tune }
  }
}

// Another title, key or rhythm isn't enough to make a tune new.
pub spec fn Tune.differs_from(self, other: Tune) -> Bool {
  any i in 0..tune_length { @pins[i].step != other.pins[i].step }
}

fn has_same_steps(a: Tune, b: Tune) -> Bool {
  every i in 0..tune_length { a.pins[i].step == b.pins[i].step }
}

fn compose(edit rng: Rng) -> Tune {
  chords = pick(edit rng, progressions)
  var pins = List<Pin>()
  for bar, chord in chords {
    from = pins.last()?.step else 2
    pins.append(match bar {
      4 | 5 => copy pins[(bar - 4) * notes_per_bar..(bar - 3) * notes_per_bar]
      7 => closing_bar(from)
      else => compose_bar(edit rng, chord, from)
    })
  }

  title = "The {pick(edit rng, moods)} {pick(edit rng, subjects)}’s {pick(edit rng, dances)}"
  Tune { title, keynote: rng.between(67, 74), is_minor: rng.chance(0.3), pins }
}

// The notes on the beat belong to the chord, and the short ones between them move by a step.
fn compose_bar(edit rng: Rng, chord: Step, from: Step) -> List<Pin> {
  var pins = List<Pin>(), step = from, at = 0
  for eighths in pick(edit rng, rhythms) {
    is_on_beat = at % 3 == 0
    choices = steps_where(next => {
      leap = (next - step).abs()
      if is_on_beat { 1 <= leap <= 3 and is_in_chord(next, chord) } else { leap == 1 }
    })

    step = pick(edit rng, choices)
    pins.push(Pin { step, eighths, bass: if at == 0 { chord } else { none } })
    at += eighths
  }

  pins
}

// The tune comes home to whichever keynote is nearer.
fn closing_bar(from: Step) -> List<Pin> {
  steps: List<Step> = if from >= 5 { [9, 8, 6, 7] } else { [4, 2, 1, 0] }
  List.filled_by(notes_per_bar, i => {
    Pin { step: steps[i], eighths: closing_rhythm[i], bass: if i == 0 { 0 } else { none } }
  })
}

fn is_in_chord(step: Step, root: Step) -> Bool { (step - root).floor_mod(7) is 0 | 2 | 4 }

fn steps_where(is_wanted: fn(Step) -> Bool) -> List<Step> {
  var steps = List<Step>()
  for step in 0..=top_step {
    if is_wanted(step) { steps.push(step) }
  }

  steps
}

fn pick<T: Copy>(edit rng: Rng, choices: [T]) -> T {
  rng.choice(choices) else panic("there's nothing to pick from")
}

pub fn Tune.pin(self, note: Note) -> Pin { @pins[note - 1] }

// A step's pitch as a MIDI number, where 69 is the A at 440 Hz and each semitone adds one.
pub fn Tune.pitch(self, step: Step) -> Int {
  scale = if @is_minor { [0, 2, 3, 5, 7, 8, 10] } else { [0, 2, 4, 5, 7, 9, 11] }
  @keynote + 12 * (step / 7) + scale[step % 7]
}
