// What your gasps cost the rivals, found by replaying a round once it has popped.
import ./board { Board }
import ./game { Game }
import ./habits { Tally }
import ./round { Outcome }
import ./seats { PerSeat, per_seat }
import ./tactics

// A record so bad that a gasp makes no difference at all.
const known_liar = Tally { stops: 1000 }

// The coins that each rival would have cranked for, and safely, had they ignored your gasps. Each
// turn is judged by itself, with the earlier ones as they really went. One with a call adds
// nothing.
internal fn coins_scared_off(game: Game, outcome: Outcome) -> PerSeat<Int> {
  var coins = per_seat(_ => 0)
  var board = Board(game.first_player())
  for stop in outcome.board.stops {
    if board.open_gasp() is some(gasp) and outcome.board.call_of(gasp) is not none {
      board.call_gasp()
    }

    notes = notes_if_unafraid(game, board) else stop.notes
    is_safe = board.played + notes < outcome.board.played
    if is_safe and board.call is none {
      coins.at(stop.seat) += board.pay_for(notes) - board.pay_for(stop.notes)
    }

    for _ in 0..stop.notes { board.play_note() }
    board.pass_crank(stop.manner)
  }

  // The victim would have lost those coins anyway.
  coins.at(outcome.victim) = 0
  coins
}

fn notes_if_unafraid(game: Game, board: Board) -> Int? {
  toy = try game.rivals.at(board.turn)
  var sight = try game.sight(board.turn, board)
  sight.habits.you.gasp = known_liar
  tactics.notes_unforced(sight, toy.temperament(), game.whim(board))
}
