// What the table has learned about how each player stops. It's all public knowledge: a stop is
// only counted once everybody can tell whether it came just before that player's trigger.
import ./board { Board, Manner, Stop }
import ./round { Outcome }
import ./seats { PerSeat, per_seat }

// A stop is a true warning if the player's trigger is within this many notes.
pub const warning_reach = 4

pub data Tally { stops: Int = 0, true_warnings: Int = 0 }
pub data Habit { calm: Tally = Tally {}, gasp: Tally = Tally {} }
pub type Habits = PerSeat<Habit>

pub fn Habit.at(self, manner: Manner) -> edit Tally {
  match manner {
    :calm => @calm
    :gasp => @gasp
  }
}

pub fn warns_of(stop: Stop, note: Int) -> Bool { stop.after < note <= stop.after + warning_reach }

pub fn was_true_warning(stop: Stop, outcome: Outcome) -> Bool {
  warns_of(stop, outcome.hands.at(stop.seat).trigger())
}

// Whether all the notes that a stop hinted at have been played. If the box is still shut, then it
// was a false alarm.
pub fn has_run_out(stop: Stop, board: Board) -> Bool { board.played >= stop.after + warning_reach }

// Counts the stops of finished rounds, and the false alarms of the one that's being played.
pub fn observe(finished: [Outcome], current: read Board?) -> Habits {
  var habits = per_seat(_ => Habit {})
  for outcome in finished {
    for stop in outcome.board.stops { count(edit habits, stop, was_true_warning(stop, outcome)) }
  }

  if current is some(board) {
    for stop in board.stops {
      if has_run_out(stop, board) { count(edit habits, stop, false) }
    }
  }

  habits
}

fn count(edit habits: Habits, stop: Stop, was_true: Bool) {
  edit tally = habits.at(stop.seat).at(stop.manner)
  tally.stops += 1
  if was_true { tally.true_warnings += 1 }
}
