// All that the page knows of a game. Views never get the Game, so they have no secret to give away,
// and secrecy.stet proves that none gets in here before the pop.
import ../music/tune { Tune }
import ./board { Board }
import ./cards { Cards, Stretch }
import ./danger { Sight, chance_through }
import ./fright { coins_scared_off }
import ./game { Game, Rivals }
import ./habits { Habits }
import ./roll { Slot }
import ./round { Outcome }
import ./seats { PerSeat, Seat, per_seat }

// What you can do about the gasp that has just been made.
pub type Offer = call(prize: Int, hunch: F64) | ruled_out

pub data Scene {
  rivals: Rivals,
  round_number: Int,
  tune: Tune,
  your_cards: Cards,
  // Until you've armed a card, the board is empty, and its turn says who will go first.
  has_started: Bool,
  board: Board,
  slots: List<Slot>,
  habits: Habits,
  offer: Offer?,
  // The cards that you may switch to.
  switches: List<Stretch>,
  // These two wait for this round's pop.
  outcome: Outcome?,
  scared_off: PerSeat<Int>,
  // Every round that has popped, including this one.
  outcomes: List<Outcome>,
  scores: PerSeat<Int>,
  leaders: List<Seat>,
  is_over: Bool,
}

pub fn scene_of(game: Game) -> Scene {
  claim result.tune == game.tune() and result.outcome == game.outcome()
  claim if game.round is some(round) { result.board == round.board }
  claim result.has_started == (game.round is not none) and result.your_cards == game.your_cards()
  claim result.outcomes == game.outcomes() and result.is_over == (result.outcomes.size == 6)
  claim result.leaders == game.leaders()
    and (every seat: Seat { result.scores.at(seat) == game.score(seat) })

  claim if game.round is some(round) and not round.has_popped {
    roll.marks_only(result.slots, round.hand_of(:you))
  }

  // The records that you're shown are the ones that the rivals go by.
  claim if game.round is some(round) and not round.has_popped {
    every seat: Seat { game.sight(seat, round.board)?.habits == result.habits }
  } else {
    result.habits == habits.observe(result.outcomes, none)
  }

  // The Crank button always has a hunch to show.
  claim if result.has_started and result.outcome is none {
    next = result.slots[result.board.played]
    next.note == result.board.played + 1 and next.risk is not none
  }

  // You're offered a call just when the rules would accept it, for just what it would take.
  claim (result.offer is some(:call(_, _)))
    == (game.round is some(round) and round.allows_call(:you))
  claim if result.offer is some(:call(prize, _)) { prize == result.board.pots.right + 10 }

  // The same goes for a switch.
  claim every card: Stretch { result.switches.has(card) == game.allows_switch(card) }

  board = game.round?.board else Board(game.first_player())
  outcome = game.outcome()
  sight = game.sight(:you, board)
  Scene {
    rivals: game.rivals,
    round_number: game.round_number(),
    tune: game.tune(),
    your_cards: game.your_cards(),
    has_started: game.round is not none,
    board,
    slots: roll.slots(board, game.your_cards(), sight, outcome),
    habits: game.habits(),
    offer: offer_to(sight),
    switches: Stretch.all.filter(card => game.round is some(round) and round.allows_switch(card)),
    outcome,
    scared_off: outcome.map(ended => coins_scared_off(game, ended)) else per_seat(_ => 0),
    outcomes: game.outcomes(),
    scores: per_seat(seat => game.score(seat)),
    leaders: game.leaders(),
    is_over: game.is_over(),
  }
}

fn offer_to(yours: Sight?) -> Offer? {
  sight = try yours
  match sight.right_to_call() {
    :nothing_to_call => none
    :ruled_out => Offer.ruled_out
    :allowed(gasp) => Offer.call(sight.board.prize_for(gasp), chance_through(sight, gasp))
  }
}
