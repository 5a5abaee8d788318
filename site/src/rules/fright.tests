import ./board { Manner }
import ./danger { is_believed }
import ./game { Rivals }
import ./helpers { follow, play_round, usual_rivals }
import ./seats { Seat }
import ./tactics { Plan, Temperament }

test "only a gasp scares anyone, and never into earning more" (
  seed: Int,
  rivals: Rivals,
  manner: Manner,
) {
  var game = Game(seed, rivals)
  for _ in 0..6 {
    game.next_round()
    play_round(edit game, :late, 2, manner)
    outcome = game.outcome() else panic("the round was played out")
    coins = coins_scared_off(game, outcome)
    expect coins.you == 0 and coins.at(outcome.victim) == 0
    expect if manner == :calm {
      coins.left == 0 and coins.right == 0
    } else {
      coins.left >= 0 and coins.right >= 0
    }
  }
}

test "a rival whom your gasp saved from the pop wasn't scared out of anything" {
  // Note 17 is armed. Left to herself Marzipan would play it, but she stops after note 16.
  var game = Game(3, usual_rivals)
  play_round(edit game, :late, 15, :gasp)
  outcome = game.outcome() else panic("the round was played out")
  expect outcome.victim == :right and (notes_if_unafraid(game, board_after_gasp(15)) else 0) > 1
  expect coins_scared_off(game, outcome).left == 0
}

fn board_after_gasp(notes: Int) -> Board {
  var board = Board(:you)
  for _ in 0..notes { board.play_note() }
  board.pass_crank(:gasp)
  board
}

// What the rival who has the crank would earn by this plan, found by playing it on a copy of the
// game. It's none if that pops the box.
fn earnings(game: Game, notes: Int) -> Int? {
  var trial = game
  before = (try game.round).board
  for _ in 0..notes { _ = trial.crank(before.turn) }
  if trial.outcome() is not none { return none }
  (try trial.round).board.pots.at(before.turn) - before.pots.at(before.turn)
}

// Plays a round in which you gasp after each note, and tries each rival's turn both ways, unless
// it has a call.
fn play_and_count(edit game: Game) -> PerSeat<Int> {
  var coins = per_seat(_ => 0)
  game.arm(:late)
  while game.outcome() is none {
    board = game.round?.board else panic("a card was armed")
    plan = game.rival_plan() else Plan { notes: 1, manner: :gasp }
    if not plan.calls
        and game.rivals.at(board.turn) is some(toy)
        and game.sight(board.turn, board) is some(sight) {
      var deaf = sight
      deaf.habits.you.gasp = Tally { stops: 1_000_000 }
      bold = tactics.plan_turn(
        deaf,
        Temperament { ..toy.temperament(), calls_from: 2.0 },
        game.whim(board),
      )
      if earnings(game, bold.notes) is some(more) and earnings(game, plan.notes) is some(earned) {
        coins.at(board.turn) += more - earned
      }
    }

    follow(edit game, board.turn, plan)
  }

  coins
}

test "the coins scared off are what the survivors' bolder turns would really have earned" {
  var total = 0
  for seed in 0..60 {
    var game = Game(seed, Rivals { left: :rabbit, right: :owl })
    for _ in 0..3 {
      game.next_round()
      counted = play_and_count(edit game)
      outcome = game.outcome() else panic("the round was played out")
      expected = per_seat(seat => if seat == outcome.victim { 0 } else { counted.at(seat) })
      expect coins_scared_off(game, outcome) == expected
      total += expected.left + expected.right
    }
  }

  expect total > 0
}

// The same roll, stakes and calls, with every gasp of yours that wasn't called made calmly. One
// that was called has moved coins, and its four notes are all behind.
fn without_your_gasps(board: Board, first: Seat) -> Board {
  var calm = Board(first)
  for stop in board.stops {
    for _ in 0..stop.notes { calm.play_note() }
    is_called = board.call_of(stop) is not none
    calm.pass_crank(if stop.seat == :you and not is_called { :calm } else { stop.manner })
    if is_called { calm.call_gasp() }
  }

  calm
}

test "a rival who scoffs plays as if you hadn't gasped, and isn't scared out of anything" {
  var scoffs = 0
  for seed in 0..40 {
    var game = Game(seed, Rivals { left: :robot, right: :rabbit })
    for _ in 0..6 {
      game.next_round()
      game.arm(:late)
      was_believed = is_believed(game.habits().you)
      while game.outcome() is none {
        board = game.round?.board else panic("a card was armed")
        plan = game.rival_plan() else Plan { notes: 1, manner: :gasp }
        if not plan.calls
            and game.rivals.at(board.turn) is some(toy)
            and not is_believed(game.habits().you) {
          // With this record, a calm stop hints at nothing.
          var sight = game.sight(board.turn, board) else panic("a card was armed")
          sight.board = without_your_gasps(board, game.first_player())
          sight.habits.you.calm = Tally { stops: 1000 }
          expect plan == tactics.plan_turn(sight, toy.temperament(), game.whim(board))
          scoffs += 1
        }

        follow(edit game, board.turn, plan)
      }

      outcome = game.outcome() else panic("the round was played out")
      if not was_believed { expect coins_scared_off(game, outcome) == per_seat(_ => 0) }
    }
  }

  expect scoffs > 100
}
