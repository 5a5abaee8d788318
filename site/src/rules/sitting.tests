import random
import ./helpers { all_moves, usual_rivals }
import ./scene { scene_of }

fn transcript_of(moves: List<Move>) -> Transcript {
  Transcript { seed: 41, is_practice: true, rivals: usual_rivals, moves }
}

fn notes(seat: Seat, count: Int) -> List<Move> { List.filled(count, Move.crank(seat)) }

test "after any move of any game, its saved text brings the same game back" (
  seed: Int,
  choices: u8,
) {
  var rng = random.new(choices)
  var sitting = Sitting(seed, choices % 2 == 0, usual_rivals)
  for _ in 0..rng.below(4) { sitting.swap_rival(Seat.all[rng.below(3)]) }
  for _ in 0..rng.below(250) {
    allowed = all_moves().filter(move => after(sitting.game, move) is not none)

    // A game can always go on until it's over, and a rival never has a choice.
    expect allowed.is_empty() == sitting.game.is_over()
    switches = allowed.count(move => move is :switch_card(_))
    expect switches == (if sitting.game.round?.board.played == 0 { 2 } else { 0 })
    if sitting.game.rival_plan() is not none { expect allowed.size - switches == 1 }
    expect sitting.make(rng.choice(allowed) else break)
  }

  saved = json.try_decode<Transcript>(json.encode(sitting.transcript))
  expect restore(saved else panic("it was just written")) == sitting
}

test "a transcript is played through to the pop, and no further" {
  moves = [Move.arm(:late)] + notes(:you, 16)
  popped = restore(transcript_of(moves)) else panic("note 16 is the first that's armed")
  expect scene_of(popped.game).outcome?.board.played == 16
  expect restore(transcript_of(moves + notes(:you, 1))) is none
}

test "a transcript with a move that the rules refuse isn't a game" {
  armed = [Move.arm(:late)] + notes(:you, 3)
  for moves in [
    notes(:you, 1),
    [Move.next_round].list(),
    [Move.arm(:late), :stop(:you, :calm)].list(),
    armed + [Move.arm(:early)],
    [Move.switch_card(:early)].list(),
    [Move.arm(:late), :switch_card(:late)].list(),
    armed + [Move.switch_card(:early)],
    armed + [Move.next_round],
    armed + notes(:left, 1),
  ] {
    expect restore(transcript_of(moves)) is none
  }
}

test "nor is one in which a rival plays more, less or in another manner than they would" {
  (count, manner) = (each(8, 9, 10), each(Manner.calm, :gasp))
  yours = [Move.arm(:late)] + notes(:you, 3) + [Move.stop(:you, :calm)]
  restored = restore(transcript_of(yours + notes(:left, count) + [Move.stop(:left, manner)]))
  expect (restored is not none) == (count == 9 and manner == :calm)
}

test "nor is one that leaves out a rival's call, repeats it or makes one up" {
  // Marzipan calls a gasp after three notes, and not one after 13.
  (count, calls) = (each(3, 13), each(0..=2))
  yours = [Move.arm(:late)] + notes(:you, count) + [Move.stop(:you, :gasp)]
  restored = restore(transcript_of(yours + List.filled(calls, Move.call(:left)) + notes(:left, 1)))
  expect (restored is not none) == (calls == (if count == 3 { 1 } else { 0 }))
}

test "nor is one with the same toy in both seats" {
  text = json.encode(transcript_of([]))
  expect json.try_decode<Transcript>(text) is not none
  expect json.try_decode<Transcript>(text.replace("rabbit", "fox")) is none
}
