import ./helpers { round_with, take_turn }

test "a finished round shows which stops were within four notes of the player's own trigger" {
  // The triggers are 17, 15 and 20.
  var round = round_with(:middle, :middle, :middle)
  take_turn(edit round, 9, :gasp)
  take_turn(edit round, 1, :gasp)  // This is five short.
  take_turn(edit round, 2)  // This is close to another player's trigger, which doesn't count.
  take_turn(edit round, 1, :gasp)  // This is four short.
  take_turn(edit round, 1)
  take_turn(edit round, 1)
  habits = observe([round.outcome() else panic("note 15 was armed")], none)
  expect habits.you == Habit { gasp: Tally { stops: 2, true_warnings: 1 } }
  expect habits.left.gasp == Tally { stops: 1 }
  expect habits.left.calm == Tally { stops: 1, true_warnings: 1 }
  expect habits.right == Habit { calm: Tally { stops: 1 } }
}

test "during a round, a bluff only counts once its four notes have been played" {
  var round = round_with(:late, :late, :late)
  take_turn(edit round, 2, :gasp)
  take_turn(edit round, 3)
  expect observe([], round.board).you == Habit {}
  take_turn(edit round, 1)
  expect observe([], round.board).you == Habit { gasp: Tally { stops: 1 } }
}
