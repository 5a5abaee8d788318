// Everything about a round that happens in plain sight. A board holds nobody's cards.
import ./cards { tune_length }
import ./seats { PerSeat, Seat }

// How a player lets go of the crank. A gasp is pure theater, and changes nothing in the box.
pub type Manner = calm | gasp

// A turn that ended safely. It played `notes` notes, of which the last was number `after`.
pub data Stop { seat: Seat, notes: Int, after: Int, manner: Manner }

pub type Board {
  pub readonly turn: Seat,
  pub readonly played: Int = 0,
  // How many notes the current turn has played.
  pub readonly run: Int = 0,
  pub readonly stops: List<Stop> = [],
  // What each player has earned this round.
  pub readonly pots: PerSeat<Int> = PerSeat { you: 0, left: 0, right: 0 },
  // What they had earned when the current turn began.
  pots_before_turn: PerSeat<Int> = PerSeat { you: 0, left: 0, right: 0 },
}
  // Every turn plays at least one note, and every note that's been played belongs to a turn.
  claim every stop in @stops { stop.notes >= 1 }
  claim @played == @stops.sum(stop => stop.notes) + @run
  claim 0 <= @run <= @played <= tune_length
  claim every seat: Seat { @pots.at(seat) >= 0 }
  // A turn has at most 32 notes, and the stakes never pass 11, so a pot can't overflow.
  claim @stops.size + @run <= @played
  claim every seat: Seat { @pots.at(seat) <= @played * 32 * 11 }
  claim every seat: Seat {
    0 <= @pots_before_turn.at(seat) <= (@played - @run) * 32 * 11
  }
  claim if @run == 0 { @pots_before_turn == @pots }

// All that a note does. A turn's notes pay 1, 2, 3 and so on, times the stakes, to whoever cranks.
pub spec fn Board.is_one_note_after(self, before: Board) -> Bool {
  pay = (before.run + 1) * (1 + before.stops.size / 3)
  @played == before.played + 1
    and @run == before.run + 1
    and @turn == before.turn
    and @stops == before.stops
    and (every seat: Seat {
      @pots.at(seat) == before.pots.at(seat) + (if seat == before.turn { pay } else { 0 })
    })
}

// All that a stop does. It's written down as it happened, and the next player gets the crank.
pub spec fn Board.is_one_stop_after(self, before: Board, manner: Manner) -> Bool {
  stop = Stop { seat: before.turn, notes: before.run, after: before.played, manner }
  @stops == before.stops + [stop]
    and @turn == before.turn.next()
    and @run == 0
    and @played == before.played
    and @pots == before.pots
}

pub fn Board.new(first: Seat) -> Board { Board { turn: first } }

// The stakes go up each time that the crank has been all the way round the table. Without that, the
// first player would have no reason to leave any of the tune for later.
pub fn Board.stakes(self) -> Int { 1 + @stops.size / 3 }

// What a note pays if this turn gets that far, where the next note is 1 ahead.
pub fn Board.pay(self, ahead: Int) -> Int { (@run + ahead) * @stakes() }

// What the next few notes pay in all.
pub fn Board.pay_for(self, notes: Int) -> Int {
  var coins = 0
  for ahead in 1..=notes { coins += @pay(ahead) }
  coins
}

pub fn Board.can_stop(self) -> Bool { @run >= 1 }

// The board as it was before the current turn's first note.
pub fn Board.at_turn_start(self) -> Board {
  claim if @run == 0 { identical(result, self) }

  Board { ..self, played: @played - @run, run: 0, pots: @pots_before_turn }
}

pub fn Board.play_note(edit self) {
  require @played < tune_length
  claim identical(@at_turn_start(), old @at_turn_start())
  claim @played == old @played + 1 and @run == old @run + 1
  claim @turn == old @turn and @stops == old @stops
  claim every seat: Seat {
    @pots.at(seat)
      == old @pots.at(seat) + (if seat == @turn { @run * (1 + @stops.size / 3) } else { 0 })
  }

  // Each note of a turn pays something, and the next one pays more.
  claim 0 < old @pay(1) < @pay(1)

  @pots.at(@turn) += @pay(1)
  @played += 1
  @run += 1
}

pub fn Board.pass_crank(edit self, manner: Manner) {
  require @can_stop()
  claim @turn == old @turn.next() and @played == old @played and @pots == old @pots
  claim @run == 0

  @stops.push(Stop { seat: @turn, notes: @run, after: @played, manner })
  @turn = @turn.next()
  @run = 0
  @pots_before_turn = @pots
}
