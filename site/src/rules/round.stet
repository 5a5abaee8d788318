// One tune, from its first note to the pop. The hands can't be read outside rules/ until then.
import ./board { Board, Manner }
import ./cards { Hand }
import ./seats { PerSeat, Seat, per_seat }

pub type Round { hands: PerSeat<Hand>, pub readonly board: Board, pub readonly has_popped: Bool }
  // The box pops exactly on the earliest armed note: no armed note is ever passed, and the box is
  // open just when the last note played is an armed one.
  claim every seat: Seat { @board.played <= @hands.at(seat).trigger() }
  claim @has_popped == (any seat: Seat { @board.played == @hands.at(seat).trigger() })
  // Triggers never move after the tune starts.
  claim every method { identical(@hands, old @hands) }

// How a round ended, with everything that was secret.
pub data Outcome {
  hands: PerSeat<Hand>,
  board: Board,
  // Who played the armed note, and who had armed it. They can be the same player.
  victim: Seat,
  trapper: Seat,
  winnings: PerSeat<Int>,
}

internal fn Round.new(hands: PerSeat<Hand>, first: Seat) -> Round {
  claim result.hands == hands and result.board.played == 0 and not result.has_popped

  Round { hands, board: Board(first), has_popped: false }
}

internal fn Round.hand_of(self, seat: Seat) -> Hand { @hands.at(seat) }

// Plays the next note, or returns false if it isn't this player's to play.
internal fn Round.crank(edit self, seat: Seat) -> Bool {
  claim result == (seat == old @board.turn and not old @has_popped)
  claim if result { @board.played == old @board.played + 1 } else { identical(self, old self) }
  claim @board.turn == old @board.turn
  claim every other: Seat {
    @board.pots.at(other) - old @board.pots.at(other)
      == (if result and other == seat { old @board.pay(1) } else { 0 })
  }

  if seat != @board.turn or @has_popped { return false }
  @board.play_note()
  @has_popped = owner_of(@hands, @board.played) is not none
  true
}

// Passes the crank on, or returns false if this player may not.
internal fn Round.stop(edit self, seat: Seat, manner: Manner) -> Bool {
  claim result == (seat == old @board.turn and old @board.run >= 1 and not old @has_popped)
  claim if result { @board.turn == seat.next() } else { identical(self, old self) }
  claim @board.pots == old @board.pots and @board.played == old @board.played

  if seat != @board.turn or not @board.can_stop() or @has_popped { return false }
  @board.pass_crank(manner)
  true
}

internal fn Round.outcome(self) -> Outcome? {
  claim (result is not none) == @has_popped
  claim if result is some(outcome) {
    outcome.hands == @hands
      and outcome.board == @board
      and outcome.victim == @board.turn
      and @hands.at(outcome.trapper).trigger() == @board.played
      and outcome.winnings.at(outcome.victim) == 0
  }

  // Nobody else loses a coin. They keep what they earned, and get their card's bonus.
  claim if result is some(outcome) {
    every seat: Seat {
      seat == outcome.victim
        or outcome.winnings.at(seat) == @board.pots.at(seat) + @hands.at(seat).armed.bonus
    }
  }

  trapper = try owner_of(@hands, @board.played)
  victim = @board.turn
  var winnings = per_seat(seat => @board.pots.at(seat) + @hands.at(seat).armed.bonus)
  winnings.at(victim) = 0
  Outcome { hands: @hands, board: @board, victim, trapper, winnings }
}

fn owner_of(hands: PerSeat<Hand>, note: Int) -> Seat? {
  Seat.all.first_where(seat => hands.at(seat).trigger() == note)
}

// The board gives no secret away. As long as the box stays shut, the same moves leave the same
// board, whatever anyone holds.
pub proof fn board_hides_the_hands(a: Round, b: Round, seat: Seat, manner: Manner) {
  require identical(a.board, b.board) and not a.has_popped and not b.has_popped
  claim identical(after_move(a, seat, none).board, after_move(b, seat, none).board)
  claim identical(after_move(a, seat, manner).board, after_move(b, seat, manner).board)
}

fn after_move(take round: Round, seat: Seat, stop: Manner?) -> Round {
  _ = if stop is some(manner) { round.stop(seat, manner) } else { round.crank(seat) }
  round
}
