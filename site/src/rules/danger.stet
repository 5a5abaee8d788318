// How dangerous each note looks to one player. The rivals decide by this, and it's also your hunch.
import ./board { Board, CallRight, Manner, Stop, call_length }
import ./cards { Hand, Stretch, tune_length }
import ./habits { Habit, Habits, warns_of }
import ./seats { Seat }

// All that a player knows. Nobody else's cards are in it, so an estimate has nothing to peek at.
pub data Sight { seat: Seat, hand: Hand, board: Board, habits: Habits }

pub fn Sight.right_to_call(self) -> CallRight { @board.right_to_call(@seat, @hand.trigger()) }

// About this share of stops would land near a trigger by luck alone.
const lucky_share = 0.15

// Until a player has a record, they're judged as if they had made this many ordinary stops.
const assumed_stops = 3.0

table assumed_honesty(manner: Manner) -> F64 {
  :calm => 0.25
  :gasp => 2.0 / 3.0
}

// How often this kind of stop is expected to be a true warning.
pub fn honesty(habit: Habit, manner: Manner) -> F64 {
  tally = habit.at(manner)
  (F64(tally.true_warnings) + assumed_stops * assumed_honesty(manner))
    / (F64(tally.stops) + assumed_stops)
}

// Whether this player's gasps are taken seriously. Both a rival's face and every estimate go by it.
pub fn is_believed(habit: Habit) -> Bool { honesty(habit, :gasp) >= 0.35 }

// How many times likelier a stop makes the notes just after it. A known bluffer's stop is ignored,
// and is never taken as a sign of safety.
fn alarm(habit: Habit, manner: Manner) -> F64 {
  if manner == :gasp and not is_believed(habit) { return 1.0 }
  max(1.0, odds(honesty(habit, manner)) / odds(lucky_share))
}

fn odds(chance: F64) -> F64 { chance / (1.0 - chance) }

// How strongly a note is suspected of being another player's trigger, where 1 is an ordinary note.
fn suspicion(sight: Sight, suspect: Seat, note: Int) -> F64 {
  // Only a calm stop, or a gasp that's believed, can make a note look worse than an ordinary one.
  claim result == 0.0
    or result == 1.0
    or (any stop in sight.board.stops {
      stop.seat == suspect
        and warns_of(stop, note)
        and (stop.manner == :calm or is_believed(sight.habits.at(suspect)))
    })

  if note < Stretch.early.first or sight.hand.cards.has(note) { return 0.0 }
  var weight = 1.0
  for stop in sight.board.stops {
    if stop.seat == suspect and warns_of(stop, note) {
      weight = max(weight, alarm(sight.habits.at(suspect), stop.manner))
    }
  }

  weight
}

// The chance that a note is the suspect's trigger, given that no earlier note was.
fn chance_armed_by(sight: Sight, suspect: Seat, note: Int) -> F64 {
  weight = suspicion(sight, suspect, note)
  if weight == 0.0 { return 0.0 }
  var rest = 0.0
  for later in note..=tune_length { rest += suspicion(sight, suspect, later) }
  weight / rest
}

// The chance that a note pops the box, if the tune gets that far.
pub fn risk(sight: Sight, note: Int) -> F64 {
  if note == sight.hand.trigger() { return 1.0 }
  var safety = 1.0
  for suspect in Seat.all {
    if suspect != sight.seat { safety *= 1.0 - chance_armed_by(sight, suspect, note) }
  }

  1.0 - safety
}

// The chance of getting through a call's four notes, or none if this player can't call just now.
pub fn chance_of_call(sight: Sight) -> F64? {
  claim (result is not none)
    == (sight.board.open_gasp() is not none
      and sight.seat == sight.board.turn
      and sight.hand.trigger() > sight.board.played + 4)

  :allowed(gasp) = sight.right_to_call() else return none
  chance_through(sight, gasp)
}

// The chance that none of the notes of a call of this gasp pops the box.
pub fn chance_through(sight: Sight, gasp: Stop) -> F64 {
  var survival = 1.0
  for ahead in 1..=call_length { survival *= 1.0 - risk(sight, gasp.after + ahead) }
  survival
}
