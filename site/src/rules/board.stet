// Everything about a round that happens in plain sight. A board holds nobody's cards.
import ./cards { tune_length }
import ./habits { warning_reach }
import ./seats { PerSeat, Seat }

// How a player lets go of the crank. A gasp is pure theater, and changes nothing in the box.
pub type Manner = calm | gasp

// A turn that ended safely. It played `notes` notes, of which the last was number `after`.
pub data Stop { seat: Seat, notes: Int, after: Int, manner: Manner }

// A call puts a gasp to the test, so it has just the notes that the gasp warned of. Getting through
// them is then proof of a bluff.
pub const call_length = warning_reach

// What a caller who gets through takes on top of the gasper's coins.
pub const bounty = 10

// A gasp that the next player called. Nothing is taken until they're through its four notes.
pub data Call { gasp: Stop, taken: Int = 0 }

pub fn Call.caller(self) -> Seat { @gasp.seat.next() }
pub fn Call.is_won(self) -> Bool { @taken > 0 }
pub fn Call.covers(self, note: Int) -> Bool { 1 <= note - @gasp.after <= call_length }

// Whether a player may call. It's ruled out if it would force them on to their own trigger.
pub type CallRight = nothing_to_call | ruled_out | allowed(gasp: Stop)

pub type Board {
  pub readonly turn: Seat,
  pub readonly played: Int = 0,
  // How many notes the current turn has played.
  pub readonly run: Int = 0,
  pub readonly stops: List<Stop> = [],
  // The call that the current turn began with, and those of the turns before it.
  pub readonly call: Call? = none,
  pub readonly earlier_calls: List<Call> = [],
  // What each player has this round.
  pub readonly pots: PerSeat<Int> = PerSeat { you: 0, left: 0, right: 0 },
  // What they had when the current turn began.
  pots_before_turn: PerSeat<Int> = PerSeat { you: 0, left: 0, right: 0 },
}
  // Every turn plays at least one note, and every note that's been played belongs to a turn.
  claim every stop in @stops { stop.notes >= 1 }
  claim @played == @stops.sum(stop => stop.notes) + @run
  claim 0 <= @run <= @played <= tune_length
  claim every seat: Seat { @pots.at(seat) >= 0 and @pots_before_turn.at(seat) >= 0 }
  // A turn has at most 32 notes, and the stakes never pass 11, so a pot can't overflow.
  claim @stops.size + @run <= @played
  claim total(@pots) <= @played * (32 * 11 + bounty)
  claim total(@pots_before_turn) <= (@played - @run) * (32 * 11 + bounty)
  claim if @run == 0 { @pots_before_turn == @pots }
  claim if @stops.last() is some(last) {
    last.seat.next() == @turn and last.after == @played - @run
  }
  // Only the gasp just before a turn is ever called, and no caller has stopped short of its four
  // notes.
  claim if @call is some(call) { @stops.last() == call.gasp and call.gasp.manner == :gasp }
  claim every call in @earlier_calls { call.gasp.after + 4 <= @played - @run }
  // No gasp is called twice.
  claim every later in 0..@earlier_calls.size {
    every earlier in 0..later {
      @earlier_calls[earlier].gasp.after < @earlier_calls[later].gasp.after
    }
  }

spec fn total(pots: PerSeat<Int>) -> Int { pots.you + pots.left + pots.right }

// All that a note does. A turn's notes pay 1, 2, 3 and so on, times the stakes, to whoever cranks.
// If it's a caller's fourth, and the box stays shut, they also take the gasper's coins and 10 more.
pub spec fn Board.is_one_note_after(self, before: Board, pops: Bool) -> Bool {
  pay = (before.run + 1) * (1 + before.stops.size / 3)
  (caller, bystander, gasper) = (before.turn, before.turn.next(), before.turn.next().next())
  wins = before.call is not none and before.run == 3 and not pops
  prize = before.pots.at(gasper) + 10
  @played == before.played + 1
    and @run == before.run + 1
    and @turn == before.turn
    and @stops == before.stops
    and @pots.at(caller) == before.pots.at(caller) + pay + (if wins { prize } else { 0 })
    and @pots.at(gasper) == (if wins { 0 } else { before.pots.at(gasper) })
    and @pots.at(bystander) == before.pots.at(bystander)
    and @earlier_calls == before.earlier_calls
    and (if wins {
      @call?.gasp == before.call?.gasp and @call?.taken == prize
    } else {
      @call == before.call
    })
}

// All that a stop does. It's written down as it happened, and the next player gets the crank.
pub spec fn Board.is_one_stop_after(self, before: Board, manner: Manner) -> Bool {
  stop = Stop { seat: before.turn, notes: before.run, after: before.played, manner }
  @stops == before.stops + [stop]
    and @turn == before.turn.next()
    and @run == 0
    and @played == before.played
    and @pots == before.pots
    and @call is none
    and (if before.call is some(call) {
      @earlier_calls == before.earlier_calls + [call]
    } else {
      @earlier_calls == before.earlier_calls
    })
}

// All that a call does. It's written down, and plays no note and moves no coin.
pub spec fn Board.is_one_call_after(self, before: Board) -> Bool {
  @call is some(call)
    and before.stops.last() == call.gasp
    and call.taken == 0
    and identical(before, Board { ..self, call: none })
}

pub spec fn Board.has_turn_begun(self) -> Bool { @run > 0 or @call is not none }

// A turn needs one note, or four if it began with a call.
pub spec fn Board.has_played_enough(self) -> Bool {
  @run >= (if @call is none { 1 } else { 4 })
}

pub fn Board.new(first: Seat) -> Board { Board { turn: first } }

// The stakes go up each time that the crank has been all the way round the table. Without that, the
// first player would have no reason to leave any of the tune for later.
pub fn Board.stakes(self) -> Int { 1 + @stops.size / 3 }

// What a note pays if this turn gets that far, where the next note is 1 ahead.
pub fn Board.pay(self, ahead: Int) -> Int { (@run + ahead) * @stakes() }

// What the next few notes pay in all.
pub fn Board.pay_for(self, notes: Int) -> Int {
  var coins = 0
  for ahead in 1..=notes { coins += @pay(ahead) }
  coins
}

pub fn Board.stops_by(self, seat: Seat) -> List<Stop> { @stops.filter(stop => stop.seat == seat) }

// How many notes a caller has yet to play.
pub fn Board.notes_owed(self) -> Int {
  if @call is none { 0 } else { max(0, call_length - @run) }
}

pub fn Board.has_just_won_call(self) -> Bool {
  @call is some(call) and call.is_won() and @run == call_length
}

pub fn Board.can_stop(self) -> Bool {
  claim result == @has_played_enough()

  @run >= 1 and @notes_owed() == 0
}

// The gasp that has just been made, until the next player calls it or plays a note.
pub fn Board.open_gasp(self) -> Stop? {
  last = try @stops.last()
  if last.manner == :gasp and @run == 0 and @call is none { last } else { none }
}

// Who may call. The moves, the rivals' plans and your offer all go by this.
pub fn Board.right_to_call(self, seat: Seat, own_trigger: Int) -> CallRight {
  gasp = @open_gasp() else return :nothing_to_call
  if seat != @turn { return :nothing_to_call }
  if own_trigger <= gasp.after + call_length { :ruled_out } else { :allowed(gasp) }
}

// What a caller takes for getting through this gasp's notes.
pub fn Board.prize_for(self, gasp: Stop) -> Int { @pots.at(gasp.seat) + bounty }

// Every call of the round, in order.
pub fn Board.calls(self) -> List<Call> {
  if @call is some(call) { @earlier_calls + [call] } else { @earlier_calls }
}

pub fn Board.call_of(self, stop: Stop) -> Call? { @calls().first_where(call => call.gasp == stop) }

// The board as it was before the current turn's call or first note.
pub fn Board.at_turn_start(self) -> Board {
  claim if not @has_turn_begun() { identical(result, self) }

  Board { ..self, played: @played - @run, run: 0, call: none, pots: @pots_before_turn }
}

pub fn Board.play_note(edit self, pops: Bool = false) {
  require @played < tune_length
  claim identical(@at_turn_start(), old @at_turn_start())
  claim @is_one_note_after(old self, pops)

  // Each note of a turn pays something, and the next one pays more.
  claim 0 < old @pay(1) < @pay(1)

  pay = @pay(1)
  if @call is some(call) and @notes_owed() == 1 and not pops {
    (gasp, taken) = (call.gasp, @prize_for(call.gasp))
    @pots.at(gasp.seat) = 0
    @pots.at(@turn) += taken
    @call = Call { gasp, taken }
  }

  @pots.at(@turn) += pay
  @played += 1
  @run += 1
}

pub fn Board.call_gasp(edit self) {
  require @open_gasp() is not none
  claim @is_one_call_after(old self)
  claim identical(@at_turn_start(), old @at_turn_start())

  @call = @open_gasp().map(gasp => Call { gasp })
}

pub fn Board.pass_crank(edit self, manner: Manner) {
  require @can_stop()
  claim @turn == old @turn.next() and @played == old @played and @pots == old @pots
  claim @run == 0

  if @call.take() is some(call) { @earlier_calls.push(call) }
  @stops.push(Stop { seat: @turn, notes: @run, after: @played, manner })
  @turn = @turn.next()
  @run = 0
  @pots_before_turn = @pots
}
