// What the paper roll shows you about each note. Until the pop, that comes from your sight alone.
import ./board { Board, Manner }
import ./cards { Cards, Hand, Note, tune_length }
import ./danger { Sight }
import ./round { Outcome }
import ./seats { Seat }

pub type Mark = blank | choice | spare | armed(Seat)

pub data Slot {
  key note: Note,
  mark: Mark,
  player: Seat?,
  // How the turn ended, if it ended on this note.
  stop: Manner?,
  // Whose call has this among its four notes.
  caller: Seat?,
  // Your hunch, for a note that's still to come.
  risk: F64?,
}

// Whether there's a slot for each note, and the only marks are this hand's trigger and its spares.
pub spec fn marks_only(roll: [Slot], hand: Hand) -> Bool {
  roll.size == 32
    and (every i, slot in roll { slot.note == i + 1 and slot.mark == mark_from(hand, i + 1) })
}

spec fn mark_from(hand: Hand, note: Int) -> Mark {
  if note == hand.trigger() { return :armed(:you) }
  if hand.cards.has(note) { :spare } else { :blank }
}

// You have no sight until you've armed a card.
internal fn slots(board: Board, yours: Cards, sight: Sight?, ending: Outcome?) -> List<Slot> {
  claim if ending is none and sight is some(seen) and seen.hand.cards == yours {
    marks_only(result, seen.hand)
  }

  List.filled_by(tune_length, index => {
    note = index + 1
    Slot {
      note,
      mark: mark_on(note, yours, sight, ending),
      player: player_of(board, note),
      stop: board.stops.first_where(stop => stop.after == note)?.manner,
      caller: board.calls().first_where(call => call.covers(note))?.caller(),
      risk: if ending is none
          and sight is some(seen)
          and board.played < note <= seen.hand.trigger() {
        danger.risk(seen, note)
      } else {
        none
      },
    }
  })
}

fn mark_on(note: Note, yours: Cards, sight: Sight?, ending: Outcome?) -> Mark {
  // Nothing is marked but your own cards while the box is shut.
  claim if ending is none {
    (result != :blank) == yours.has(note) and result is not :armed(:left | :right)
  }

  if ending is some(outcome) {
    for seat in Seat.all {
      if outcome.hands.at(seat).trigger() == note { return :armed(seat) }
    }
  }

  if not yours.has(note) { return :blank }
  seen = sight else return :choice
  if seen.hand.trigger() == note { :armed(:you) } else { :spare }
}

fn player_of(board: Board, note: Note) -> Seat? {
  if note > board.played { return none }
  board.stops.first_where(stop => note <= stop.after)?.seat else board.turn
}
