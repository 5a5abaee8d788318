// A game together with the moves that led to it. Only the moves are saved, and a game is brought
// back by making them again, so nothing can come back that the rules couldn't have produced.
import json { Json }
import ./board { Manner }
import ./cards { Stretch }
import ./game { Game, Rivals }
import ./seats { Seat }

pub type Move =
  | arm(Stretch)
  | switch_card(Stretch)
  | call(Seat)
  | crank(Seat)
  | stop(Seat, Manner)
  | next_round

// A practice game is one whose seed came from the address.
pub data Transcript { seed: Int, is_practice: Bool, rivals: Rivals, moves: List<Move> }
  where rivals.left != rivals.right

pub Transcript is Json { is_saved = true }

pub type Sitting { pub readonly game: Game, pub readonly transcript: Transcript }
  claim identical(replay(@transcript.seed, @transcript.rivals, @transcript.moves), some(@game))
  claim @game.rivals == @transcript.rivals
  // A rival's turn began with a call just if their plan has one.
  claim if @game.round is some(round)
      and round.board.has_turn_begun()
      and @game.rival_plan() returns some(plan) {
        plan.calls == (round.board.call is not none)
      }
  // Until a game is over, nothing deals it afresh or takes back a written move.
  claim every method {
    old @game.is_over() or @transcript.goes_on_from(old @transcript)
  }

spec fn Transcript.goes_on_from(self, earlier: Transcript) -> Bool {
  @seed == earlier.seed
    and @is_practice == earlier.is_practice
    and (@rivals == earlier.rivals or @moves.is_empty())
    and @moves.size >= earlier.moves.size
    and @moves[..earlier.moves.size] == earlier.moves
}

// The game that these moves lead to, or none if one of them is refused.
spec fn replay(seed: Int, rivals: Rivals, moves: [Move]) -> Game? {
  last = moves.last() else return start(seed, rivals)
  after(try replay(seed, rivals, moves[..moves.size - 1]), last)
}

// These two are for the claims, which read a call that never returns as none.
fn start(seed: Int, rivals: Rivals) -> Game? { Game(seed, rivals) }

fn after(take game: Game, move: Move) -> Game? {
  if apply(edit game, move) { game } else { none }
}

// Returns false if the rules refuse the move, or it isn't what the rival would do.
fn apply(edit game: Game, move: Move) -> Bool {
  claim result or identical(game, old game)

  match move {
    :arm(card) if game.round is none => game.arm(card)
    :switch_card(card) => return game.switch_card(card)
    :next_round if game.outcome() is not none and not game.is_over() => game.next_round()
    :call(seat) => return is_planned(game, move) and game.call(seat)
    :crank(seat) => return is_planned(game, move) and game.crank(seat)
    :stop(seat, manner) => return is_planned(game, move) and game.stop(seat, manner)
    else => return false
  }

  true
}

// Whether a move keeps to the plan of any rival who has the crank.
fn is_planned(game: Game, move: Move) -> Bool {
  (some(plan), some(round)) = (game.rival_plan(), game.round) else return true
  board = round.board
  if plan.calls and board.call is none { return move is :call(_) }
  if board.run < plan.notes { move is :crank(_) } else { move == :stop(board.turn, plan.manner) }
}

pub fn Sitting.new(seed: Int, is_practice: Bool, rivals: Rivals) -> Sitting {
  require rivals.left != rivals.right
  claim result.transcript == Transcript { seed, is_practice, rivals, moves: [] }

  Sitting {
    game: Game(seed, rivals),
    transcript: Transcript { seed, is_practice, rivals, moves: [] },
  }
}

pub fn Sitting.swap_rival(edit self, seat: Seat) {
  claim @transcript == Transcript { ..old @transcript, rivals: @transcript.rivals }
  claim if not old @transcript.moves.is_empty() { identical(self, old self) }

  if not @transcript.moves.is_empty() { return }
  @game.swap_rival(seat)
  @transcript.rivals = @game.rivals
}

// Makes a move and writes it down, or returns false if it's refused.
pub fn Sitting.make(edit self, move: Move) -> Bool {
  claim result == (after(old @game, move) is not none)
  claim if result {
    @transcript == Transcript { ..old @transcript, moves: old @transcript.moves + [move] }
  } else {
    identical(self, old self)
  }

  // Your own moves are refused only where the game refuses them.
  spec has_crank = old @game.round is some(was) and not was.has_popped and was.board.turn == :you
  claim match move {
    :arm(_) => result == (old @game.round is none)
    :switch_card(card) => result == old @game.allows_switch(card)
    :call(:you) => result == (has_crank and old @game.round is some(was) and was.allows_call(:you))
    :crank(:you) => result == has_crank
    :stop(:you, _) =>
      result == (has_crank and old @game.round is some(was) and was.board.has_played_enough())
    :next_round => result == (old @game.outcome() is not none and not old @game.is_over())
    else => true
  }

  // The move that's made is the one that was asked for.
  claim if result {
    match (move, old @game.round, @game.round) {
      (:arm(card) | :switch_card(card), _, some(now)) => now.hand_of(:you).armed == card
      (:call(seat), some(was), some(now)) =>
        was.board.turn == seat and now.board.is_one_call_after(was.board)
      (:crank(seat), some(was), some(now)) =>
        was.board.turn == seat and now.board.is_one_note_after(was.board, now.has_popped)
      (:stop(seat, manner), some(was), some(now)) =>
        was.board.turn == seat and now.board.is_one_stop_after(was.board, manner)
      (:next_round, _, none) => @game.round_number() == old @game.round_number() + 1
      else => false
    }
  }

  // Nothing can come between arming and a switch but other switches.
  claim if result and old @game.round is not none and @game.round?.board.played == 0 {
    move is :switch_card(_)
  }

  // A rival can make the next move of their plan, and nothing but a switch can happen until they
  // do.
  claim if old @game.rival_plan() is some(plan)
      and old @game.round?.board is some(board)
      and move is not :switch_card(_) {
    next: Move = if plan.calls and board.call is none {
      :call(board.turn)
    } else if board.run < plan.notes {
      :crank(board.turn)
    } else {
      :stop(board.turn, plan.manner)
    }

    result == (move == next)
  }

  proof game.plans_last_the_turn(@game, @game.round?.board.turn else :you)
  if not apply(edit @game, move) { return false }
  @transcript.moves.push(move)
  true
}

// Begins an ordinary game with the same rivals, or returns false if this one isn't over.
pub fn Sitting.start_over(edit self, seed: Int) -> Bool {
  claim result == old @game.is_over()
  claim if result {
    @transcript
      == Transcript { seed, is_practice: false, rivals: old @transcript.rivals, moves: [] }
  } else {
    identical(self, old self)
  }

  if not @game.start_over(seed) { return false }
  @transcript = Transcript { seed, is_practice: false, rivals: @game.rivals, moves: [] }
  true
}

// Plays a transcript through, or returns none if any of its moves is refused.
pub fn restore(transcript: Transcript) -> Sitting? {
  claim (result is none) == (replay(transcript.seed, transcript.rivals, transcript.moves) is none)
  claim if result is some(sitting) { sitting.transcript == transcript }

  var sitting = Sitting(transcript.seed, transcript.is_practice, transcript.rivals)
  for i, move in transcript.moves {
    invariant sitting.transcript == Transcript { ..transcript, moves: transcript.moves[..i] }

    proof a_refusal_is_final(transcript.seed, transcript.rivals, transcript.moves, i + 1)
    if not sitting.make(move) { return none }
  }

  sitting
}

proof fn a_refusal_is_final(seed: Int, rivals: Rivals, moves: [Move], count: Int) {
  require 0 <= count <= moves.size
  claim if replay(seed, rivals, moves[..count]) is none { replay(seed, rivals, moves) is none }

  if count < moves.size {
    a_refusal_is_final(seed, rivals, moves[..moves.size - 1], count)
  }
}

// A switch leaves the very game that arming that card at once would have. So does a run of them,
// since each one starts from such a game.
pub proof fn a_switch_leaves_no_trace(game: Game, first: Stretch, last: Stretch) {
  require first != last
  claim if after(game, :arm(first)) returns some(armed) and after(game, :arm(last)) returns direct {
    identical(after(armed, :switch_card(last)), direct)
  }
}

// Whatever has been played, its transcript brings back the very same game.
pub proof fn every_game_comes_back(sitting: Sitting) {
  claim if restore(sitting.transcript) returns restored { identical(restored, some(sitting)) }
}
