// Nobody can peek. Each lemma takes two games that differ in a secret, and shows that it makes no
// difference to someone who isn't meant to know it.
//
// Two games can have the same seed here and different cards, since no claim on Game ties one to the
// other. Keep it so, or these lemmas would only compare a deal with itself.
part of game

// Take two games that look the same from a player's seat: their own hand, this round's moves and
// everyone's stopping habits. Whatever the seeds, the earlier rounds and the others' hands, that
// player's sight is the same, so every estimate made from it is too. Given the same whim, a rival
// also makes the same plan.
pub proof fn rivals_cannot_peek(a: Game, b: Game, in_a: Round, in_b: Round, seat: Seat) {
  require a.round == some(in_a) and b.round == some(in_b)
  require not in_a.has_popped and not in_b.has_popped
  require a.rivals == b.rivals and a.habits() == b.habits() and identical(in_a.board, in_b.board)
  require in_a.hand_of(seat) == in_b.hand_of(seat)
  claim identical(a.sight(seat, in_a.board), b.sight(seat, in_b.board))
  claim if seat == in_a.board.turn and identical(a.whim(in_a.board), b.whim(in_b.board)) {
    a.rival_plan() == b.rival_plan()
  }

  // A plan goes by the records at the turn's start, which lack the same false alarms in both games.
  start = in_a.board.at_turn_start()
  prove if habits.observe(a.past, start) returns then_a
      and habits.observe(b.past, start) returns then_b {
    identical(then_a, then_b)
  }
}

// Nor can a rival peek through their whim, which is the same whatever anyone holds or has armed.
pub proof fn whims_ignore_the_hands(a: Game, b: Game, board: Board) {
  require a.seed == b.seed and a.past.size == b.past.size
  claim identical(a.whim(board), b.whim(board))
}

// The rivals arm the same cards whichever you arm, and whatever anyone was dealt.
pub proof fn rivals_arm_blind(a: Game, b: Game, yours_in_a: Stretch, yours_in_b: Stretch) {
  require a.round is none and b.round is none
  require a.seed == b.seed and a.rivals == b.rivals and a.past.size == b.past.size
  claim every seat in [Seat.left, :right] {
    armed_by(seat, a, yours_in_a) == armed_by(seat, b, yours_in_b)
  }
}

fn armed_by(seat: Seat, take game: Game, yours: Stretch) -> Stretch? {
  game.arm(yours)
  game.round?.hand_of(seat).armed
}

// Until the pop, the page is told the same whatever the rivals hold or have armed, and whatever the
// seed.
pub proof fn scene_hides_the_rivals_hands(a: Game, b: Game) {
  require a.rivals == b.rivals and a.past == b.past and a.tunes == b.tunes
  require a.dealt.you == b.dealt.you
  require match (a.round, b.round) {
    (none, none) => true
    (some(in_a), some(in_b)) => not in_a.has_popped
      and not in_b.has_popped
      and in_a.board == in_b.board
      and in_a.hand_of(:you) == in_b.hand_of(:you)
    else => false
  }

  claim if scene_of(a) returns from_a and scene_of(b) returns from_b { identical(from_a, from_b) }

  prove a.outcome() is none and b.outcome() is none
  prove identical(a.habits(), b.habits())
  prove identical(a.outcomes(), b.outcomes())
  prove every seat: Seat { a.score(seat) == b.score(seat) }
  prove identical(a.leaders(), b.leaders())
  prove every board: Board { identical(a.sight(:you, board), b.sight(:you, board)) }
}

// No two uses, rounds or turns share a stream, so a whim or a tune is never the deal over again.
pub proof fn dice_are_not_shared(a: (u8, Use, u8), b: (u8, Use, u8)) {
  require a.0 < round_count and b.0 < round_count and a != b
  claim stream_for(a.0, a.1, a.2) != stream_for(b.0, b.1, b.2)
}
