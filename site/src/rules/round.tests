import ./cards { Stretch }
import ./helpers { round_with, take_turn }

test "notes pay 1, 2, 3 and so on, and double once the crank has been round" {
  var round = round_with(:late, :late, :late)
  for notes in [3, 1, 4, 2] { take_turn(edit round, notes) }
  expect round.board.pots == PerSeat { you: 6 + 6, left: 1, right: 10 }
  expect round.board.pay_for(3) == 2 + 4 + 6
  for notes in [1, 1, 2] { take_turn(edit round, notes) }
  expect round.board.pots == PerSeat { you: 12 + 9, left: 3, right: 12 }
}

test "the box pops on the earliest trigger, and not on a card that wasn't armed" {
  (you, left, right) = (each(0..3), each(0..3), each(0..3))
  var round = round_with(Stretch.all[you], Stretch.all[left], Stretch.all[right])
  take_turn(edit round, 40)
  expect round.has_popped
  expect round.board.played == [[8, 17, 30][you], [12, 15, 24][left], [10, 20, 32][right]].min()
}

test "the victim loses the whole round's earnings, and the others get their cards' bonuses" {
  var round = round_with(:middle, :middle, :late)
  for notes in [4, 2, 5] { take_turn(edit round, notes) }
  expect round.outcome() is none
  take_turn(edit round, 9)
  outcome = round.outcome() else panic("note 15 was armed")
  expect (outcome.victim, outcome.trapper) == (Seat.you, Seat.left)
  expect outcome.winnings == PerSeat { you: 0, left: 3 + 15, right: 15 + 25 }
}

test "your own trigger pops the box on you too" {
  var round = round_with(:early, :late, :late)
  for notes in [2, 2, 3, 1] { take_turn(edit round, notes) }
  expect round.outcome()?.winnings == PerSeat { you: 0, left: 3 + 25, right: 6 + 25 }
}

test "nobody can stop before playing a note, or move out of turn" {
  var round = round_with(:late, :late, :late)
  expect not round.stop(:you, :calm) and not round.crank(:left)
  expect round.crank(:you) and not round.stop(:right, :calm) and round.stop(:you, :gasp)
  expect not round.stop(:left, :calm) and not round.crank(:you)
}
