// What the table has learned about how each player stops. It's all public knowledge: a stop is
// only counted once everybody can tell whether it came just before that player's trigger.
import ./board { Board, Manner, Stop }
import ./round { Outcome, Round }
import ./seats { PerSeat, Seat, per_seat }

// A stop is a true warning if the player's trigger is within this many notes.
pub const warning_reach = 4

pub data Tally { stops: Int = 0, true_warnings: Int = 0 }
pub data Habit { calm: Tally = Tally {}, gasp: Tally = Tally {} }
pub type Habits = PerSeat<Habit>

pub fn Habit.at(self, manner: Manner) -> edit Tally {
  match manner {
    :calm => @calm
    :gasp => @gasp
  }
}

pub fn warns_of(stop: Stop, note: Int) -> Bool { stop.after < note <= stop.after + warning_reach }

pub fn was_true_warning(stop: Stop, outcome: Outcome) -> Bool {
  claim result == (1 <= outcome.hands.at(stop.seat).trigger() - stop.after <= 4)

  warns_of(stop, outcome.hands.at(stop.seat).trigger())
}

// Whether all the notes that a stop hinted at have been played. If the box is still shut, then it
// was a false alarm.
pub fn has_run_out(stop: Stop, board: Board) -> Bool {
  claim result == (board.played - stop.after >= 4)

  board.played >= stop.after + warning_reach
}

// Nobody is wrongly called a bluffer. If a stop runs out with the box still shut, that player's
// trigger really wasn't in its four notes.
pub proof fn false_alarms_are_false(round: Round, stop: Stop) {
  require not round.has_popped and has_run_out(stop, round.board)
  claim not warns_of(stop, round.hand_of(stop.seat).trigger())
}

spec fn made_by(stops: [Stop], seat: Seat, manner: Manner) -> [Stop] {
  stops.filter(stop => stop.seat == seat and stop.manner == manner)
}

// Whether each player's record has their stops from the finished rounds, judged by how those ended,
// and these false alarms, and nothing else.
spec fn is_record_of(habits: Habits, finished: [Outcome], false_alarms: [Stop]) -> Bool {
  every seat: Seat {
    every manner: Manner {
      tally = habits.at(seat).at(manner)
      tally.stops
          == finished.sum(ended => made_by(ended.board.stops, seat, manner).size)
            + made_by(false_alarms, seat, manner).size
        and tally.true_warnings == finished.sum(ended => {
          made_by(ended.board.stops, seat, manner).count(stop => was_true_warning(stop, ended))
        })
    }
  }
}

// Counts the stops of finished rounds, and the false alarms of the one that's being played.
pub fn observe(finished: [Outcome], current: read Board?) -> Habits {
  claim if current is some(board) {
    is_record_of(result, finished, board.stops.filter(stop => has_run_out(stop, board)))
  } else {
    is_record_of(result, finished, [])
  }

  var habits = per_seat(_ => Habit {})
  for i, outcome in finished {
    invariant is_record_of(habits, finished[..i], [])

    spec before = habits
    for j, stop in outcome.board.stops {
      invariant every seat: Seat {
        every manner: Manner {
          (was, now) = (before.at(seat).at(manner), habits.at(seat).at(manner))
          made = made_by(outcome.board.stops[..j], seat, manner)
          now.stops == was.stops + made.size
            and now.true_warnings
              == was.true_warnings + made.count(s => was_true_warning(s, outcome))
        }
      }

      count(edit habits, stop, was_true_warning(stop, outcome))
    }
  }

  if current is some(board) {
    for i, stop in board.stops {
      invariant is_record_of(habits, finished, board.stops[..i].filter(s => has_run_out(s, board)))

      if has_run_out(stop, board) { count(edit habits, stop, false) }
    }
  }

  habits
}

fn count(edit habits: Habits, stop: Stop, was_true: Bool) {
  edit tally = habits.at(stop.seat).at(stop.manner)
  tally.stops += 1
  if was_true { tally.true_warnings += 1 }
}
