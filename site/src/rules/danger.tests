import ./habits { Tally, observe }
import ./helpers { round_with, take_turn }
import ./round { Round }

fn your_sight(round: Round) -> Sight {
  habits = observe([], round.board)
  Sight { seat: :you, hand: round.hand_of(:you), board: round.board, habits }
}

fn is_close(a: F64, b: F64) -> Bool { (a - b).abs() < 0.0001 }

// You play 8 notes, the left seat plays note 9, and the right seat plays note 10.
fn sight_after(manner: Manner) -> Sight {
  var round = round_with(:late, :late, :late)
  take_turn(edit round, 8)
  take_turn(edit round, 1)
  take_turn(edit round, 1, manner)
  your_sight(round)
}

test "the opening and your spare cards are safe, and your own trigger is certain" {
  sight = your_sight(round_with(:late, :early, :early))
  expect [1, 5, 8, 17, 30].map(note => risk(sight, note)) == [0.0, 0.0, 0.0, 0.0, 1.0]
}

test "with no stops to go by, each of the 24 unknown notes is as likely as the rest" {
  sight = your_sight(round_with(:late, :early, :early))
  expect is_close(risk(sight, 6), 1.0 - (23.0 / 24.0) * (23.0 / 24.0))
  expect is_close(risk(sight, 29), 1.0 - (2.0 / 3.0) * (2.0 / 3.0))
}

test "a stop makes the next four notes look worse, and a gasp worse still" {
  plain = your_sight(round_with(:late, :late, :late))
  (calm, gasp) = (sight_after(:calm), sight_after(:gasp))
  for note in 11..=14 {
    expect risk(plain, note) < risk(calm, note) and risk(calm, note) < risk(gasp, note)
  }

  expect risk(gasp, 15) == risk(plain, 15)

  // Of the 20 unknown notes, a calm stop weighs those that it hints at by 17/9, and a gasp by
  // 34/3.
  expect is_close(risk(calm, 11), 1.0 - (11.0 / 12.0) * (195.0 / 212.0))
  expect is_close(risk(gasp, 11), 1.0 - (11.0 / 12.0) * (75.0 / 92.0))
}

test "true gasps earn belief, and crying wolf loses it" {
  with_record = [Tally { stops: 4, true_warnings: 4 }, Tally {}, Tally { stops: 4 }].map(tally => {
    var sight = sight_after(:gasp)
    sight.habits.right.gasp = tally
    risk(sight, 11)
  })

  expect with_record[0] > with_record[1] > with_record[2]
}

test "a risk is always a chance, whatever the records" (stops: u8, false_alarms: u8) {
  var sight = sight_after(:gasp)
  sight.habits.right.gasp = Tally { stops: Int(stops) + false_alarms, true_warnings: stops }
  for note in 1..=32 { expect 0.0 <= risk(sight, note) <= 1.0 }
}
