import ./cards { Stretch }
import ./helpers { round_with, take_turn }

test "notes pay 1, 2, 3 and so on, and double once the crank has been round" {
  var round = round_with(:late, :late, :late)
  for notes in [3, 1, 4, 2] { take_turn(edit round, notes) }
  expect round.board.pots == PerSeat { you: 6 + 6, left: 1, right: 10 }
  expect round.board.pay_for(3) == 2 + 4 + 6
  for notes in [1, 1, 2] { take_turn(edit round, notes) }
  expect round.board.pots == PerSeat { you: 12 + 9, left: 3, right: 12 }
}

test "the box pops on the earliest trigger, and not on a card that wasn't armed" {
  (you, left, right) = (each(0..3), each(0..3), each(0..3))
  var round = round_with(Stretch.all[you], Stretch.all[left], Stretch.all[right])
  take_turn(edit round, 40)
  expect round.has_popped
  expect round.board.played == [[8, 17, 30][you], [12, 15, 24][left], [10, 20, 32][right]].min()
}

test "the victim loses the whole round's earnings, and the others get their cards' bonuses" {
  var round = round_with(:middle, :middle, :late)
  for notes in [4, 2, 5] { take_turn(edit round, notes) }
  expect round.outcome() is none
  take_turn(edit round, 9)
  outcome = round.outcome() else panic("note 15 was armed")
  expect (outcome.victim, outcome.trapper) == (Seat.you, Seat.left)
  expect outcome.winnings == PerSeat { you: 0, left: 3 + 15, right: 15 + 25 }
}

test "your own trigger pops the box on you too" {
  var round = round_with(:early, :late, :late)
  for notes in [2, 2, 3, 1] { take_turn(edit round, notes) }
  expect round.outcome()?.winnings == PerSeat { you: 0, left: 3 + 25, right: 6 + 25 }
}

test "nobody can stop before playing a note, or move out of turn" {
  var round = round_with(:late, :late, :late)
  expect not round.stop(:you, :calm) and not round.crank(:left)
  expect round.crank(:you) and not round.stop(:right, :calm) and round.stop(:you, :gasp)
  expect not round.stop(:left, :calm) and not round.crank(:you)
}

// You play three notes and the left seat plays on to this note, and gasps.
fn after_left_gasps(take round: Round, note: Int) -> Round {
  take_turn(edit round, 3)
  take_turn(edit round, note - 3, :gasp)
  round
}

test "only the next player can call, only a gasp, only once, and only before their first note" {
  var round = round_with(:late, :late, :late)
  expect not round.call(:you)
  take_turn(edit round, 2)
  expect not round.call(:left)
  take_turn(edit round, 2, :gasp)
  expect not round.call(:you) and not round.call(:left)
  var late = copy round
  expect late.crank(:right) and not late.call(:right)
  expect round.call(:right) and not round.call(:right) and round.board.played == 4
}

test "a trigger of your own in the next four notes rules out a call" {
  // The right seat has armed 10.
  note = each(4..=9)
  var round = after_left_gasps(round_with(:late, :late, :early), note)
  expect round.call(:right) == (note <= 5)
}

test "a caller can't stop before the fourth note, which takes the gasper's coins and 10 more" {
  var round = after_left_gasps(round_with(:late, :late, :late), 8)
  expect round.call(:right)
  for earned in [0, 1, 3, 6] {
    expect round.board.pots == PerSeat { you: 6, left: 15, right: earned }
    expect not round.stop(:right, :calm) and not round.stop(:right, :gasp) and round.crank(:right)
  }

  expect round.board.pots == PerSeat { you: 6, left: 0, right: 10 + 15 + 10 }

  // A fifth note takes nothing more. The next call takes it all, and the stakes don't double it.
  take_turn(edit round, 1, :gasp)
  expect round.board.pots == PerSeat { you: 6, left: 0, right: 40 } and round.call(:you)
  take_turn(edit round, 4)
  expect round.board.pots == PerSeat { you: 6 + 20 + 40 + 10, left: 0, right: 0 }
}

test "a caller who pops the box on any of the four notes takes nothing" {
  // You've armed 17.
  note = each(13..=16)
  var round = after_left_gasps(round_with(:middle, :late, :late), note)
  pot = round.board.pots.left
  expect round.call(:right)
  take_turn(edit round, 4)

  // Nor does the bluff earn anything, since it was called.
  expect round.outcome()?.winnings == PerSeat { you: 6 + 15, left: pot + 25, right: 0 }
}

test "a caller who cranks on into the pop loses what they took, and the gasper doesn't get it back" {
  var round = after_left_gasps(round_with(:middle, :late, :late), 12)
  expect round.call(:right)
  take_turn(edit round, 5)
  expect round.outcome()?.winnings == PerSeat { you: 6 + 15, left: 25, right: 0 }
}

test "a true gasp earns 30 if it's called, whoever's trigger pops, and otherwise nothing" {
  // You gasp after note 6, having armed 8. The right seat has armed 10, or 7 in place of it.
  (is_called, first_trigger) = (each(true, false), each(7, 8))
  var hands = round_with(:early, :late, :early).hands
  if first_trigger == 7 { hands.right.cards.early = 7 }
  var round = Round(hands, :you)
  take_turn(edit round, 6, :gasp)
  if is_called { expect round.call(:left) }
  take_turn(edit round, 4)
  expect round.board.played == first_trigger
  expect round.outcome()?.winnings.you == 21 + (if is_called { 30 } else { 0 })
}

test "each bluff that isn't called earns 15 at any stakes, but not for the victim" {
  var round = round_with(:late, :late, :late)
  for _ in 0..9 { take_turn(edit round, 1, :gasp) }
  expect round.board.pots == PerSeat { you: 6, left: 6, right: 6 }
  take_turn(edit round, 15)
  expect round.outcome()?.winnings == PerSeat { you: 0, left: 6 + 25 + 45, right: 6 + 25 + 45 }
}
