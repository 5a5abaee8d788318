// The three places at the table, in the order that the crank goes round.
pub type Seat = you | left | right

pub table Seat.next(self) -> Seat {
  :you   => :left
  :left  => :right
  :right => :you
}

// The crank never stays with a player, and never skips one.
claim every seat: Seat { seat.next() != seat and seat.next().next() != seat }

// One value for each player.
pub data PerSeat<T> { you: T, left: T, right: T }

pub fn per_seat<T>(make: fn(Seat) -> T) -> PerSeat<T> {
  PerSeat { you: make(:you), left: make(:left), right: make(:right) }
}

pub fn PerSeat.at(self, seat: Seat) -> edit T {
  match seat {
    :you => @you
    :left => @left
    :right => @right
  }
}
