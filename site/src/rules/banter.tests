import ./game { Game, Rivals }
import ./habits { Tally }
import ./helpers { round_with, take_turn }
import ./scene { scene_of }
import ./tactics { Plan }

test "a rival is scared by a gasp, unless it comes from someone who's cried wolf three times" {
  var round = round_with(:late, :late, :late)
  take_turn(edit round, 2, :gasp)
  var habits = observe([], round.board)
  habits.you.gasp = Tally { stops: 2 }
  expect mood_in_play(:left, round.board, habits) == :scared
  habits.you.gasp = Tally { stops: 3 }
  expect mood_in_play(:left, round.board, habits) == :doubting
}

test "a rival keeps up a gasp until its four notes have been played" {
  var round = round_with(:late, :late, :late)
  take_turn(edit round, 1)
  take_turn(edit round, 1, :gasp)
  take_turn(edit round, 3)
  expect mood_in_play(:left, round.board, observe([], none)) == :gasping
  _ = round.crank(:you)
  expect mood_in_play(:left, round.board, observe([], none)) == :watching
}

test "all through a turn, a rival scoffs at a gasp just if their plan ignored it and didn't call it" {
  var scoffs = 0
  for seed in 0..120 {
    var game = Game(seed, Rivals { left: :fox, right: :robot })
    for _ in 0..6 {
      game.next_round()
      game.arm(:late)
      while game.outcome() is none {
        before = scene_of(game)
        seat = before.board.turn
        plan = game.rival_plan() else Plan { notes: 1, manner: :gasp }
        if plan.calls { expect game.call(seat) }
        is_ignored = not plan.calls
          and before.board.stops.last() is some(last)
          and last.manner == :gasp
          and not is_believed(before.habits.at(last.seat))
        for _ in 0..plan.notes {
          _ = game.crank(seat)
          if seat == :you or game.outcome() is not none { continue }
          expect (mood_of(seat, scene_of(game)) == :doubting) == is_ignored
          if is_ignored { scoffs += 1 }
        }

        _ = game.stop(seat, plan.manner)
      }
    }
  }

  expect scoffs > 100
}

test "a gasper only looks caught once the caller is through, and until their own next turn" {
  var round = round_with(:late, :late, :late)
  take_turn(edit round, 1)
  take_turn(edit round, 1, :gasp)
  habits = observe([], none)
  expect round.call(:right)
  for _ in 0..4 {
    expect mood_in_play(:left, round.board, habits) == :gasping
    expect mood_in_play(:right, round.board, habits) == :calling and round.crank(:right)
  }

  expect mood_in_play(:left, round.board, habits) == :caught and round.stop(:right, :calm)
  expect mood_in_play(:left, round.board, habits) == :caught
  take_turn(edit round, 1)
  expect mood_in_play(:left, round.board, habits) == :cranking
}
