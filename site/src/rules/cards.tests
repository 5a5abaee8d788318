import random

test "every seat is dealt each note past the opening about equally often" {
  var rng = random.new(1)
  deals = List.filled_by(2700, _ => deal(edit rng))
  for seat in Seat.all {
    for note in 1..=32 {
      times = deals.count(dealt => dealt.at(seat).has(note))
      expect if note <= 5 { times == 0 } else { 240 <= times <= 360 }
    }
  }
}

test "the trigger is the card that was armed" {
  cards = Cards { early: 7, middle: 20, late: 31 }
  expect Stretch.all.map(armed => Hand { cards, armed }.trigger()) == [7, 20, 31]
}
