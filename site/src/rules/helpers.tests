import random { Rng }
import ./board { Manner }
import ./cards { Cards, Hand, Stretch }
import ./game { Game, Rivals }
import ./round { Round }
import ./seats { PerSeat, Seat }
import ./sitting { Move, Sitting, Transcript }
import ./tactics { Plan }

// Marzipan and Baron Fox, whom the page starts with.
pub const usual_rivals = Rivals { left: :rabbit, right: :fox }

// Your cards are 8, 17 and 30. The left seat has 12, 15 and 24, and the right has 10, 20 and 32.
pub fn round_with(you: Stretch, left: Stretch, right: Stretch) -> Round {
  hands = PerSeat {
    you: Hand { cards: Cards { early: 8, middle: 17, late: 30 }, armed: you },
    left: Hand { cards: Cards { early: 12, middle: 15, late: 24 }, armed: left },
    right: Hand { cards: Cards { early: 10, middle: 20, late: 32 }, armed: right },
  }

  Round(hands, :you)
}

// Plays a turn for whoever has the crank. The pop may cut it short.
pub fn take_turn(edit round: Round, notes: Int, manner: Manner = :calm) {
  seat = round.board.turn
  for _ in 0..notes { _ = round.crank(seat) }
  _ = round.stop(seat, manner)
}

// Plays until the pop. You crank up to `reach` notes a turn, but stay short of your own trigger.
// With `calls`, you call whenever you may.
pub fn play_round(
  edit game: Game,
  armed: Stretch,
  reach: Int,
  manner: Manner = :calm,
  calls: Bool = false,
) {
  game.arm(armed)
  while game.outcome() is none {
    board = game.round?.board else panic("a card was armed")
    room = game.your_cards().at(armed) - board.played - 1
    yours = if calls and room >= 4 and board.open_gasp() is not none {
      Plan { calls, notes: max(4, min(room, reach)), manner }
    } else {
      Plan { notes: room.clamp(1, reach), manner }
    }

    follow(edit game, board.turn, game.rival_plan() else yours)
  }
}

pub fn follow(edit game: Game, seat: Seat, plan: Plan) {
  if plan.calls { expect game.call(seat) }
  for _ in 0..plan.notes { _ = game.crank(seat) }
  _ = game.stop(seat, plan.manner)
}

// Every move that there is, for finding those that are allowed.
pub fn all_moves() -> List<Move> {
  turns = Seat.all.flat_map(seat => [
    Move.call(seat),
    :crank(seat),
    :stop(seat, :calm),
    :stop(seat, :gasp),
  ])
  Stretch.all.flat_map(card => [Move.arm(card), :switch_card(card)]) + turns + [Move.next_round]
}

// A whole game, in which your moves and your rivals are chosen at random.
pub fn random_game(seed: Int, edit rng: Rng) -> Transcript {
  var sitting = Sitting(seed, false, usual_rivals)
  for _ in 0..rng.below(6) { sitting.swap_rival(Seat.all[rng.below(3)]) }
  moves = all_moves()
  while not sitting.game.is_over() { _ = sitting.make(moves[rng.below(moves.size)]) }
  sitting.transcript
}

pub fn first_moves(game: Transcript, count: Int) -> Transcript {
  Transcript { ..game, moves: game.moves[..count] }
}
