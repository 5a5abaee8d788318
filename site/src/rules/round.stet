// One tune, from its first note to the pop. The hands can't be read outside rules/ until then.
import ./board { Board, Call, Manner, Stop }
import ./cards { Hand, Stretch }
import ./habits { warns_of }
import ./seats { PerSeat, Seat, per_seat }

pub type Round { hands: PerSeat<Hand>, pub readonly board: Board, pub readonly has_popped: Bool }
  // The box pops exactly on the earliest armed note: no armed note is ever passed, and the box is
  // open just when the last note played is an armed one.
  claim every seat: Seat { @board.played <= @hands.at(seat).trigger() }
  claim @has_popped == (any seat: Seat { @board.played == @hands.at(seat).trigger() })
  claim if @has_popped { @board.run >= 1 }
  // A caller has taken something just when they're through the four notes with the box shut.
  claim if @board.call is some(call) {
    if @board.run > 4 or (@board.run == 4 and not @has_popped) {
      call.taken >= 10
    } else {
      call.taken == 0
    }
  }
  claim every call in @board.earlier_calls { call.taken >= 10 }
  // A call never forces anyone on to their own trigger.
  claim if @board.call is some(call) { @hands.at(@board.turn).trigger() > call.gasp.after + 4 }
  // Triggers never move after the tune starts.
  claim every method { old @board.played == 0 or identical(@hands, old @hands) }
  // Even before that, only a switch moves one.
  claim every method except [switch_card] { identical(@hands, old @hands) }

// How a round ended, with everything that was secret.
pub data Outcome {
  hands: PerSeat<Hand>,
  board: Board,
  // Who played the armed note, and who had armed it. They can be the same player.
  victim: Seat,
  trapper: Seat,
  winnings: PerSeat<Int>,
}

internal fn Round.new(hands: PerSeat<Hand>, first: Seat) -> Round {
  claim result.hands == hands and result.board.played == 0 and not result.has_popped

  Round { hands, board: Board(first), has_popped: false }
}

internal fn Round.hand_of(self, seat: Seat) -> Hand { @hands.at(seat) }

// Whether this is a spare card of yours, and nobody has played a note.
internal fn Round.allows_switch(self, card: Stretch) -> Bool {
  @board.played == 0 and card != @hands.you.armed
}

// Arms another of your cards in place of the one that's armed, or returns false if you may not.
internal fn Round.switch_card(edit self, card: Stretch) -> Bool {
  if not @allows_switch(card) { return false }
  @hands.you.armed = card
  true
}

// Plays the next note, or returns false if it isn't this player's to play.
internal fn Round.crank(edit self, seat: Seat) -> Bool {
  claim result == (seat == old @board.turn and not old @has_popped)
  claim if result {
    @board.is_one_note_after(old @board, @has_popped)
  } else {
    identical(self, old self)
  }

  if seat != @board.turn or @has_popped { return false }
  pops = owner_of(@hands, @board.played + 1) is not none
  @board.play_note(pops: pops)
  @has_popped = pops
  true
}

// Whether this player has the crank straight after a gasp, and their trigger isn't in its four
// notes.
pub spec fn Round.allows_call(self, seat: Seat) -> Bool {
  @board.stops.last() is some(last)
    and last.manner == :gasp
    and seat == last.seat.next()
    and last.after == @board.played
    and @board.call is none
    and @hands.at(seat).trigger() > @board.played + 4
}

// Calls the gasp that has just been made, or returns false if this player may not.
internal fn Round.call(edit self, seat: Seat) -> Bool {
  claim result == old @allows_call(seat)
  claim if result { @board.is_one_call_after(old @board) } else { identical(self, old self) }

  if @board.right_to_call(seat, @hands.at(seat).trigger()) is not :allowed(_) { return false }
  @board.call_gasp()
  true
}

// Passes the crank on, or returns false if this player may not.
internal fn Round.stop(edit self, seat: Seat, manner: Manner) -> Bool {
  claim result
    == (seat == old @board.turn and old @board.has_played_enough() and not old @has_popped)
  claim if result { @board.turn == seat.next() } else { identical(self, old self) }
  claim @board.pots == old @board.pots and @board.played == old @board.played

  if seat != @board.turn or not @board.can_stop() or @has_popped { return false }
  @board.pass_crank(manner)
  true
}

internal fn Round.outcome(self) -> Outcome? {
  claim (result is not none) == @has_popped
  claim if result is some(outcome) {
    outcome.hands == @hands
      and outcome.board == @board
      and outcome.victim == @board.turn
      and @hands.at(outcome.trapper).trigger() == @board.played
      and outcome.winnings.at(outcome.victim) == 0
  }

  // Nobody else loses a coin. They keep what they have, and get their card's bonus and one reward
  // for each stop.
  claim if result is some(outcome) {
    every seat: Seat {
      seat == outcome.victim
        or outcome.winnings.at(seat)
          == @board.pots.at(seat)
            + @hands.at(seat).armed.bonus
            + @board.stops
              .filter(stop => stop.seat == seat)
              .sum(stop => reward(stop, @hands, @board))
    }
  }

  trapper = try owner_of(@hands, @board.played)
  victim = @board.turn
  var winnings = per_seat(seat => {
    rewards = @board.stops_by(seat).sum(stop => reward(stop, @hands, @board))
    @board.pots.at(seat) + @hands.at(seat).armed.bonus + rewards
  })

  winnings.at(victim) = 0
  Outcome { hands: @hands, board: @board, victim, trapper, winnings }
}

pub const called_truth_reward = 30
pub const uncalled_bluff_reward = 15

table gasp_reward(is_true: Bool, was_called: Bool) -> Int {
  true  | true  => called_truth_reward
  false | false => uncalled_bluff_reward
  _     | _     => 0
}

// What a stop earns at the pop, if whoever made it survives.
pub fn reward(stop: Stop, hands: PerSeat<Hand>, board: Board) -> Int {
  spec is_true = 1 <= hands.at(stop.seat).trigger() - stop.after <= 4
  spec was_called =
    board.call?.gasp == stop or (any call in board.earlier_calls { call.gasp == stop })
  claim result == match stop.manner {
    :gasp if is_true and was_called => 30
    :gasp if not is_true and not was_called => 15
    else => 0
  }

  if stop.manner == :calm { return 0 }
  gasp_reward(warns_of(stop, hands.at(stop.seat).trigger()), board.call_of(stop) is not none)
}

// No gasp is paid for twice. One that has paid its caller was a bluff, and earns its maker nothing.
pub proof fn a_caught_gasp_earns_nothing(round: Round, call: Call) {
  require round.board.call == call or round.board.earlier_calls.has(call)
  claim if call.taken != 0 {
    not warns_of(call.gasp, round.hands.at(call.gasp.seat).trigger())
      and reward(call.gasp, round.hands, round.board) == 0
  }
}

fn owner_of(hands: PerSeat<Hand>, note: Int) -> Seat? {
  Seat.all.first_where(seat => hands.at(seat).trigger() == note)
}

// The board gives no secret away. As long as the box stays shut, the same moves leave the same
// board, whatever anyone holds.
pub proof fn board_hides_the_hands(a: Round, b: Round, seat: Seat, manner: Manner) {
  require identical(a.board, b.board) and not a.has_popped and not b.has_popped
  claim if after_move(a, seat, none).has_popped == after_move(b, seat, none).has_popped {
    identical(after_move(a, seat, none).board, after_move(b, seat, none).board)
  }

  claim if a.allows_call(seat) and b.allows_call(seat) {
    identical(after_call(a, seat).board, after_call(b, seat).board)
  }

  claim identical(after_move(a, seat, manner).board, after_move(b, seat, manner).board)
}

fn after_move(take round: Round, seat: Seat, stop: Manner?) -> Round {
  _ = if stop is some(manner) { round.stop(seat, manner) } else { round.crank(seat) }
  round
}

fn after_call(take round: Round, seat: Seat) -> Round {
  _ = round.call(seat)
  round
}
