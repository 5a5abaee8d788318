import ./cards { Cards }
import ./game { Game, Rivals }
import ./habits { Tally, observe }
import ./helpers { play_round, round_with, take_turn }
import ./percent { percent }
import ./round { Round }
import ./seats { PerSeat, per_seat }

fn your_sight(round: Round) -> Sight {
  habits = observe([], round.board)
  Sight { seat: :you, hand: round.hand_of(:you), board: round.board, habits }
}

fn is_close(a: F64, b: F64) -> Bool { (a - b).abs() < 0.0001 }

// You play 8 notes, the left seat plays note 9, and the right seat plays note 10.
fn sight_after(manner: Manner) -> Sight {
  var round = round_with(:late, :late, :late)
  take_turn(edit round, 8)
  take_turn(edit round, 1)
  take_turn(edit round, 1, manner)
  your_sight(round)
}

test "the opening and your spare cards are safe, and your own trigger is certain" {
  sight = your_sight(round_with(:late, :early, :early))
  expect [1, 5, 8, 17, 30].map(note => risk(sight, note)) == [0.0, 0.0, 0.0, 0.0, 1.0]
}

test "with no stops to go by, each of the 24 unknown notes is as likely as the rest" {
  sight = your_sight(round_with(:late, :early, :early))
  expect is_close(risk(sight, 6), 1.0 - (23.0 / 24.0) * (23.0 / 24.0))
  expect is_close(risk(sight, 29), 1.0 - (2.0 / 3.0) * (2.0 / 3.0))
}

test "a stop makes the next four notes look worse, and a gasp worse still" {
  plain = your_sight(round_with(:late, :late, :late))
  (calm, gasp) = (sight_after(:calm), sight_after(:gasp))
  for note in 11..=14 {
    expect risk(plain, note) < risk(calm, note) and risk(calm, note) < risk(gasp, note)
  }

  expect risk(gasp, 15) == risk(plain, 15)

  // Of the 20 unknown notes, a calm stop weighs those that it hints at by 17/9, and a gasp by
  // 34/3.
  expect is_close(risk(calm, 11), 1.0 - (11.0 / 12.0) * (195.0 / 212.0))
  expect is_close(risk(gasp, 11), 1.0 - (11.0 / 12.0) * (75.0 / 92.0))
}

test "true gasps earn belief, and crying wolf loses it" {
  with_record = [Tally { stops: 4, true_warnings: 4 }, Tally {}, Tally { stops: 4 }].map(tally => {
    var sight = sight_after(:gasp)
    sight.habits.right.gasp = tally
    risk(sight, 11)
  })

  expect with_record[0] > with_record[1] > with_record[2]
}

test "your hunch heeds a gasp from 35% belief up, and ignores it below that" {
  // Belief is 33%, 40%, exactly 35%, and 34.6%, which the page rounds to 35.
  (stops, true_warnings, hunch) = each((3, 0, 9), (2, 0, 16), (17, 5, 15), (23, 7, 9))
  var board = Board(:right)
  for _ in 0..9 { board.play_note() }
  board.pass_crank(:gasp)
  var habits = observe([], none)
  habits.right.gasp = Tally { stops, true_warnings }
  hand = Hand { cards: Cards { early: 7, middle: 20, late: 30 }, armed: :late }
  expect percent(risk(Sight { seat: :you, hand, board, habits }, 10)) == hunch
}

test "a risk is always a chance, whatever the records" (stops: u8, false_alarms: u8) {
  var sight = sight_after(:gasp)
  sight.habits.right.gasp = Tally { stops: Int(stops) + false_alarms, true_warnings: stops }
  for note in 1..=32 { expect 0.0 <= risk(sight, note) <= 1.0 }
}

type Length = Int where 1 <= it <= 4
data Turn { notes: Length, manner: Manner }
data Record { true_warnings: u8, false_alarms: u8 }

// Belief in gasps starts as 2 true ones in 3.
fn is_under_35_percent(gasps: Tally) -> Bool {
  100 * (gasps.true_warnings + 2) < 35 * (gasps.stops + 3)
}

test "a rival scoffs exactly when belief is under 35%" {
  for stops in 0..200 {
    for true_warnings in 0..=stops {
      gasp = Tally { stops, true_warnings }
      expect is_believed(Habit { gasp }) == not is_under_35_percent(gasp)
    }
  }
}

// How much a note counts as the suspect's trigger. The strongest of their hints at it decides.
fn plain_weight(sight: Sight, suspect: Seat, note: Int) -> F64 {
  held = sight.hand.cards
  if note <= 5 or [held.early, held.middle, held.late].any(card => card == note) { return 0.0 }
  hints = sight.board.stops.filter(stop => stop.seat == suspect and 1 <= note - stop.after <= 4)
  var weight = 1.0
  for hint in hints {
    tally = sight.habits.at(suspect).at(hint.manner)
    if hint.manner == :gasp and is_under_35_percent(tally) { continue }
    (truths, lies) = if hint.manner == :gasp { (2.0, 1.0) } else { (0.75, 2.25) }
    for_it = truths + F64(tally.true_warnings)
    against = lies + F64(tally.stops - tally.true_warnings)
    weight = max(weight, for_it / against * 85.0 / 15.0)
  }

  weight
}

// Goes through every pair of triggers that the other two could still have, and finds the share of
// them that pop this note.
fn plain_risk(sight: Sight, note: Int) -> F64 {
  if note == sight.hand.trigger() { return 1.0 }
  weights = [sight.seat.next(), sight.seat.next().next()].map(suspect => {
    List.filled_by(33 - note, ahead => plain_weight(sight, suspect, note + ahead))
  })

  var popping = 0.0, all = 0.0
  for i, one in weights[0] {
    for j, other in weights[1] {
      all += one * other
      if i == 0 or j == 0 { popping += one * other }
    }
  }

  if popping == 0.0 { 0.0 } else { popping / all }
}

test "a risk agrees with counting every pair of triggers, from any seat" (
  seat: Seat,
  turns: List<Turn>,
  gasps: PerSeat<Record>,
  calm_stops: PerSeat<Record>,
) {
  var round = round_with(:late, :late, :late)
  for turn in turns { take_turn(edit round, turn.notes, turn.manner) }
  habits =
    per_seat(who => Habit { gasp: tally_of(gasps.at(who)), calm: tally_of(calm_stops.at(who)) })
  sight = Sight { seat, hand: round.hand_of(seat), board: round.board, habits }
  for note in 1..=32 { expect is_close(risk(sight, note), plain_risk(sight, note)) }
}

test "to anyone, a scoffed gasp is no more of a hint than no stop at all" (
  seat: Seat,
  turns: List<Length>,
  record: Record,
) {
  gasp = tally_of(record)
  if not is_under_35_percent(gasp) { return }
  var round = round_with(:late, :late, :late)
  for notes in turns { take_turn(edit round, notes, :gasp) }
  sight = Sight {
    seat,
    hand: round.hand_of(seat),
    board: round.board,
    habits: per_seat(_ => Habit { gasp }),
  }

  for note in 1..=32 {
    expect risk(sight, note) == risk(Sight { ..sight, board: Board(:you) }, note)
  }
}

fn tally_of(record: Record) -> Tally {
  Tally {
    stops: Int(record.true_warnings) + record.false_alarms,
    true_warnings: record.true_warnings,
  }
}

test "a note that pops the box never looked safe to anyone" (
  seed: Int,
  rivals: Rivals,
  armed: Stretch,
) {
  var game = Game(seed, rivals)
  for _ in 0..6 {
    game.next_round()
    play_round(edit game, armed, 3, :gasp)
    outcome = game.outcome() else panic("the round was played out")
    for seat in Seat.all {
      sight = game.sight(seat, outcome.board) else panic("a card was armed")
      for owner in Seat.all { expect risk(sight, outcome.hands.at(owner).trigger()) > 0.0 }
    }
  }
}
