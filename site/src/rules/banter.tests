import ./habits { Tally, observe }
import ./helpers { round_with, take_turn }

test "a rival is scared by a gasp, unless it comes from someone who's cried wolf three times" {
  var round = round_with(:late, :late, :late)
  take_turn(edit round, 2, :gasp)
  var habits = observe([], round.board)
  habits.you.gasp = Tally { stops: 2 }
  expect mood_in_play(:left, round.board, habits) == :scared
  habits.you.gasp = Tally { stops: 3 }
  expect mood_in_play(:left, round.board, habits) == :doubting
}

test "a rival keeps up a gasp until its four notes have been played" {
  var round = round_with(:late, :late, :late)
  take_turn(edit round, 1)
  take_turn(edit round, 1, :gasp)
  take_turn(edit round, 3)
  expect mood_in_play(:left, round.board, observe([], none)) == :gasping
  _ = round.crank(:you)
  expect mood_in_play(:left, round.board, observe([], none)) == :watching
}
