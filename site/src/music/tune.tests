import random

fn tune_for(seed: Int) -> Tune {
  var rng = random.new(seed)
  compose(edit rng)
}

test "every bar is full and starts with a chord note, and the tune ends on the keynote" (
  seed: Int,
) {
  tune = tune_for(seed)
  for bar in tune.pins.chunks(4) {
    expect bar.sum(pin => pin.eighths) == 6 and bar.count(pin => pin.bass is not none) == 1
    root = bar[0].bass else panic("the bass comes first")
    expect [root, root + 2, root + 4].any(step => step % 7 == bar[0].step % 7)
  }

  expect (tune.pitch(tune.pin(32).step) - tune.keynote) % 12 == 0
  expect tune.pins[16..24] == tune.pins[0..8]
}

test "a thousand tunes are all different" {
  expect Set.of(List.filled_by(1000, seed => tune_for(seed).pins)).size == 1000
}

test "steps follow the major or the minor scale" {
  major = Tune { ..tune_for(1), keynote: 72, is_minor: false }
  minor = Tune { ..major, is_minor: true }
  steps: List<Step> = [0, 2, 4, 6, 7, 9]
  expect steps.map(step => major.pitch(step)) == [72, 76, 79, 83, 84, 88]
  expect steps.map(step => minor.pitch(step)) == [72, 75, 79, 82, 84, 87]
}
