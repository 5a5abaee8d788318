// What a sentence calls each player.
import ../play
import ../rules/seats { Seat }

pub fn name_of(seat: Seat) -> Text { play.scene.rivals.at(seat)?.title else "You" }

// The same, for the middle of a sentence.
pub fn object_name(seat: Seat) -> Text {
  if seat == :you { "you" } else { name_of(seat) }
}

pub fn possessive(seat: Seat) -> Text {
  if seat == :you { "your" } else { "{name_of(seat)}’s" }
}
