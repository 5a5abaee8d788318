// The cards that players are dealt. Each names one note of the tune.
import random { Rng }
import ./seats { PerSeat, Seat, per_seat }

pub const tune_length = 32

// No card names one of the opening notes, so a round always gets going.
pub const safe_notes = 5

// A note's place in the tune, counted from 1.
pub type Note = Int where 1 <= it <= tune_length

// The rest of the tune is cut into three stretches, and each player gets one card from each. An
// early trigger can end the round before the others have earned anything, so a later card comes
// with a bonus, for a player who survives the round.
pub table Stretch | first: Note | last: Note | bonus: Int | label: Str {
  early           | 6           | 14         | 0          | "Early"
  middle          | 15          | 23         | 15         | "Middle"
  late            | 24          | 32         | 25         | "Late"
}

pub data Cards { early: Note, middle: Note, late: Note }

pub fn Cards.at(self, stretch: Stretch) -> Note {
  match stretch {
    :early => @early
    :middle => @middle
    :late => @late
  }
}

pub fn Cards.has(self, note: Int) -> Bool { note == @early or note == @middle or note == @late }

// A player's cards, and which of them is armed.
pub data Hand { cards: Cards, armed: Stretch }

pub fn Hand.trigger(self) -> Note {
  claim result == [@cards.early, @cards.middle, @cards.late][Int(@armed)]

  @cards.at(@armed)
}

// Everyone has an early, a middle and a late card, past the five safe notes, and all nine differ.
// The figures are written out, so that a slip in the table above can't change them too.
pub spec fn is_proper(dealt: PerSeat<Cards>) -> Bool {
  (a, b, c) = (dealt.you, dealt.left, dealt.right)
  are_three_of(6, 14, a.early, b.early, c.early)
    and are_three_of(15, 23, a.middle, b.middle, c.middle)
    and are_three_of(24, 32, a.late, b.late, c.late)
}

spec fn are_three_of(first: Int, last: Int, a: Int, b: Int, c: Int) -> Bool {
  a != b and b != c and a != c and (every note in [a, b, c] { first <= note <= last })
}

claim Stretch.early.bonus == 0 and Stretch.middle.bonus == 15 and Stretch.late.bonus == 25

internal fn deal(edit rng: Rng) -> PerSeat<Cards> {
  claim is_proper(result)

  // No note is dealt twice, which is why your unarmed cards are safe to play.
  claim every a: Seat {
    every b: Seat {
      a == b or (every s: Stretch { not result.at(a).has(result.at(b).at(s)) })
    }
  }

  claim every seat: Seat {
    every s: Stretch { result.at(seat).at(s) > safe_notes }
  }

  early = draw_three(edit rng, :early)
  middle = draw_three(edit rng, :middle)
  late = draw_three(edit rng, :late)
  per_seat(seat => Cards { early: early.at(seat), middle: middle.at(seat), late: late.at(seat) })
}

// Each draw is from the notes that are left, so it steps over those that have been taken.
fn draw_three(edit rng: Rng, stretch: Stretch) -> PerSeat<Note> {
  you = rng.between(stretch.first, stretch.last)
  left = step_over(rng.between(stretch.first, stretch.last - 1), you)
  drawn = rng.between(stretch.first, stretch.last - 2)
  right = step_over(step_over(drawn, min(you, left)), max(you, left))
  PerSeat { you, left, right }
}

fn step_over(drawn: Int, taken: Int) -> Int {
  if drawn >= taken { drawn + 1 } else { drawn }
}
