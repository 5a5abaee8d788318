// A whole game: six rounds, with a new deal for each.
import random { Rng }
import ../music/tune { Tune, compose_unlike }
import ./board { Board, Manner }
import ./cards { Cards, Hand, Stretch, is_proper }
import ./cast { Toy }
import ./danger { Sight }
import ./habits { Habits }
import ./round { Outcome, Round }
import ./scene { scene_of }
import ./seats { PerSeat, Seat, per_seat }
import ./tactics { Plan, Whim }

part secrecy

// With six, everyone goes first twice.
pub const round_count = 6

pub data Rivals { left: Toy, right: Toy }

pub fn Rivals.at(self, seat: Seat) -> Toy? {
  match seat {
    :you => none
    :left => @left
    :right => @right
  }
}

// Brings the next toy to a seat, passing over the one that's in the other seat.
fn Rivals.swapped(self, seat: Seat) -> Rivals {
  match seat {
    :you => self
    :left => Rivals { ..self, left: @left.next_except(@right) }
    :right => Rivals { ..self, right: @right.next_except(@left) }
  }
}

fn Rivals.choose_cards(self, fresh: Rng) -> (Stretch, Stretch) {
  var rng = fresh
  left = tactics.choose_card(@left.temperament(), edit rng)
  (left, tactics.choose_card(@right.temperament(), edit rng))
}

pub type Game {
  seed: Int,
  internal readonly rivals: Rivals,
  // The rounds before this one.
  past: List<Outcome> = [],
  // Each round's tune, up to this one's.
  tunes: List<Tune>,
  dealt: PerSeat<Cards>,
  // This is none until you've armed a card.
  internal readonly round: Round? = none,
}
  claim @past.size < round_count
  claim is_proper(@dealt)
  // Every round has a new tune.
  claim @tunes.size == @past.size + 1
  claim every later in 0..@tunes.size {
    every earlier in 0..later { @tunes[later].differs_from(@tunes[earlier]) }
  }
  claim if @round is some(round) {
    every seat: Seat { round.hand_of(seat).cards == @dealt.at(seat) }
  }
  // Once the cards are armed, nothing throws the round away or changes a hand before the pop,
  // except that yours can change until the tune starts.
  claim every method {
    if old @round is some(was) and not was.has_popped {
      @round is some(now)
        and (every seat: Seat {
          now.hand_of(seat) == was.hand_of(seat) or (seat == :you and was.board.played == 0)
        })
    }
  }
  // Only these three can touch anything but the round in play, and each says just when and how.
  claim every method except [swap_rival, next_round, start_over] {
    identical(self, Game { ..old self, round: @round })
  }

// What a seed's random numbers are for. Each use has its own stream, so that the same seed brings
// the same cards and tunes however the game is played.
type Use = dealing | arming | composing | whims

fn dice(seed: Int, round_index: Int, use: Use, turn: Int = 0) -> Rng {
  claim identical(result, random.stream(seed, stream_for(round_index, use, turn)))

  random.stream(seed, stream_for(round_index, use, turn))
}

fn stream_for(round_index: Int, use: Use, turn: Int) -> Int {
  (turn * round_count + round_index) * Use.all.size + Int(use)
}

fn deal_for(seed: Int, round_index: Int) -> PerSeat<Cards> {
  var rng = dice(seed, round_index, :dealing)
  cards.deal(edit rng)
}

pub fn Game.new(seed: Int, rivals: Rivals) -> Game {
  claim result.seed == seed and result.rivals == rivals
  claim result.past.is_empty() and result.round is none
  claim result.dealt == deal_for(seed, 0)
  claim result.tunes == [compose_unlike([], dice(seed, 0, :composing))]

  tune = compose_unlike([], dice(seed, 0, :composing))
  Game { seed, rivals, tunes: [tune], dealt: deal_for(seed, 0) }
}

internal fn Game.round_number(self) -> Int { @past.size + 1 }
internal fn Game.your_cards(self) -> Cards { @dealt.you }
internal fn Game.first_player(self) -> Seat { Seat.all[@past.size % Seat.all.size] }

internal fn Game.tune(self) -> Tune {
  claim @tunes.last() == result
  claim every earlier in @tunes[..@past.size] { result.differs_from(earlier) }

  @tunes[@past.size]
}

// Brings another toy to a rival's seat, unless a card has been armed in this game.
pub fn Game.swap_rival(edit self, seat: Seat) {
  claim if old @round is none and old @past.is_empty() {
    identical(self, Game { ..old self, rivals: old @rivals.swapped(seat) })
  } else {
    identical(self, old self)
  }

  if @round is none and @past.is_empty() { @rivals = @rivals.swapped(seat) }
}

// Arms your card and has the rivals arm theirs, unless that's been done this round.
pub fn Game.arm(edit self, yours: Stretch) {
  claim if old @round is none {
    @round is some(round) and round.hand_of(:you) == Hand { cards: @your_cards(), armed: yours }
  } else {
    identical(self, old self)
  }

  // A round starts with nothing played or earned, and the players take it in turn to go first.
  claim if old @round is none and @round is some(round) {
    round.board.played == 0
      and round.board.stops.is_empty()
      and round.board.call is none
      and round.board.earlier_calls.is_empty()
      and round.board.pots == PerSeat { you: 0, left: 0, right: 0 }
      and round.board.turn == [Seat.you, :left, :right, :you, :left, :right][@past.size]
  }

  // The rivals choose by their characters and their own dice. The seed would tell them the deal.
  claim if old @round is none and @round is some(round) {
    (round.hand_of(:left).armed, round.hand_of(:right).armed)
      == @rivals.choose_cards(dice(@seed, @past.size, :arming))
  }

  if @round is not none { return }
  (left, right) = @rivals.choose_cards(dice(@seed, @past.size, :arming))
  armed = PerSeat { you: yours, left, right }
  hands = per_seat(seat => Hand { cards: @dealt.at(seat), armed: armed.at(seat) })
  @round = Round(hands, @first_player())
}

// Whether you've armed some other card than this, and nobody has played a note.
pub spec fn Game.allows_switch(self, card: Stretch) -> Bool {
  @round is some(round) and round.board.played == 0 and round.hand_of(:you).armed != card
}

// Arms one of your spare cards instead, or returns false if it isn't one, or the tune has started.
pub fn Game.switch_card(edit self, card: Stretch) -> Bool {
  claim never panics
  claim result == old @allows_switch(card)
  claim if not result { identical(self, old self) }
  claim if result and old @round is some(was) {
    @round is some(now)
      and now.hand_of(:you) == Hand { cards: @your_cards(), armed: card }
      and identical(now.board, was.board)
  }

  // A rival who's about to play goes on with the plan that they had.
  claim @rival_plan() == old @rival_plan()

  if edit @round is some(round) { round.switch_card(card) } else { false }
}

// Whether the cards are armed, the box is still shut, and it's this player's turn.
spec fn Game.has_crank(self, seat: Seat) -> Bool {
  @round is some(round) and not round.has_popped and round.board.turn == seat
}

// Plays the next note, or returns false if it isn't this player's to play.
pub fn Game.crank(edit self, seat: Seat) -> Bool {
  claim never panics
  claim result == old @has_crank(seat)
  claim if not result { identical(self, old self) }
  claim if result and old @round is some(was) {
    @round is some(now) and now.board.is_one_note_after(was.board, now.has_popped)
  }

  if edit @round is some(round) { round.crank(seat) } else { false }
}

// Passes the crank on, or returns false if this player hasn't got it, or still owes a note.
pub fn Game.stop(edit self, seat: Seat, manner: Manner) -> Bool {
  claim never panics
  claim result
    == (old @has_crank(seat) and old @round is some(was) and was.board.has_played_enough())
  claim if not result { identical(self, old self) }
  claim if result and old @round is some(was) {
    @round is some(now) and now.board.is_one_stop_after(was.board, manner)
  }

  if edit @round is some(round) { round.stop(seat, manner) } else { false }
}

// Calls the gasp that has just been made, or returns false if this player may not.
pub fn Game.call(edit self, seat: Seat) -> Bool {
  claim never panics
  claim result == (old @has_crank(seat) and old @round is some(was) and was.allows_call(seat))
  claim if not result { identical(self, old self) }
  claim if result and old @round is some(was) {
    @round is some(now) and now.board.is_one_call_after(was.board)
  }

  if edit @round is some(round) { round.call(seat) } else { false }
}

internal fn Game.outcome(self) -> Outcome? {
  claim result == (if @round is some(round) { round.outcome() } else { none })

  // The box never pops in the first five notes, nor on a card that its holder didn't arm.
  claim if result is some(outcome) {
    pop = outcome.board.played
    pop > 5 and (every seat: Seat { not @dealt.at(seat).has(pop) or seat == outcome.trapper })
  }

  (try @round).outcome()
}

// Deals again, if the box has popped and there are rounds left.
pub fn Game.next_round(edit self) {
  claim if old @outcome() is some(outcome) and old @past.size < 5 {
    @round is none and @past == old @past + [outcome]
  } else {
    identical(self, old self)
  }

  // The seed alone decides the cards and the tunes. The composer only gets its own dice, so a tune
  // can't hint at the deal.
  claim if @past.size > old @past.size {
    @dealt == deal_for(@seed, @past.size)
      and @tunes == old @tunes + [compose_unlike(old @tunes, dice(@seed, @past.size, :composing))]
  }

  claim @seed == old @seed and @rivals == old @rivals
  claim every seat: Seat { @score(seat) == old @score(seat) }

  outcome = @outcome() else return
  if @round_number() == round_count { return }
  @past.push(outcome)
  @tunes.push(compose_unlike(@tunes, dice(@seed, @past.size, :composing)))
  @dealt = deal_for(@seed, @past.size)
  @round = none
}

// Begins a new game with the same rivals, or returns false if this one isn't over.
pub fn Game.start_over(edit self, seed: Int) -> Bool {
  claim result == (old @outcomes().size == 6)
  claim if result { identical(self, Game(seed, old @rivals)) } else { identical(self, old self) }

  if not @is_over() { return false }
  self = Game(seed, @rivals)
  true
}

// Every round that has popped, including this one.
internal fn Game.outcomes(self) -> List<Outcome> {
  claim result.size == @past.size + (if @round is some(round) and round.has_popped { 1 } else { 0 })
  claim result[..@past.size] == @past
  claim if @outcome() is some(outcome) { result.last() == outcome }

  if @outcome() is some(outcome) { @past + [outcome] } else { @past }
}

internal fn Game.is_over(self) -> Bool {
  claim result == (@outcomes().size == 6)

  @round_number() == round_count and @outcome() is not none
}

internal fn Game.score(self, seat: Seat) -> Int {
  claim result == @outcomes().sum(outcome => outcome.winnings.at(seat))

  @past.sum(outcome => outcome.winnings.at(seat)) + (@outcome()?.winnings.at(seat) else 0)
}

// The players with the top score. There's more than one in a tie.
internal fn Game.leaders(self) -> List<Seat> {
  claim not result.is_empty()
  claim every seat: Seat {
    result.has(seat) == not (any other: Seat { @score(other) > @score(seat) })
  }

  Seat.all.filter(seat => Seat.all.all(other => @score(seat) >= @score(other)))
}

internal fn Game.habits(self) -> Habits {
  if @round is some(round) and not round.has_popped { return habits.observe(@past, round.board) }
  habits.observe(@outcomes(), none)
}

// What a player knew, or knows, when this round's board looked like this.
internal fn Game.sight(self, seat: Seat, board: Board) -> Sight? {
  claim result == @round.map(round => {
    Sight { seat, hand: round.hand_of(seat), board, habits: habits.observe(@past, board) }
  })

  hand = (try @round).hand_of(seat)
  Sight { seat, hand, board, habits: habits.observe(@past, board) }
}

internal fn Game.whim(self, board: Board) -> Whim {
  // Nothing goes into a whim but this turn's dice, not even the rest of what the seed decides.
  claim identical(result, tactics.draw_whim(dice(@seed, @past.size, :whims, board.stops.size)))

  tactics.draw_whim(dice(@seed, @past.size, :whims, turn: board.stops.size))
}

// What the rival who has the crank means to do with it, counting from their turn's start. It's
// none if that's you, or nobody.
pub fn Game.rival_plan(self) -> Plan? {
  claim (result is not none) == (@has_crank(:left) or @has_crank(:right))

  // It has at least one note, and stops short of the rival's own trigger unless that comes first.
  claim if result is some(plan) and @round is some(round) {
    trigger = round.hand_of(round.board.turn).trigger()
    plan.notes == 1 or 1 < plan.notes < trigger - (round.board.played - round.board.run)
  }

  // It only has a call that the rules allow at the turn's start, and then it has the four notes.
  claim if result is some(plan) and plan.calls and @round is some(round) {
    plan.notes >= 4 and (round.board.has_turn_begun() or round.allows_call(round.board.turn))
  }

  round = try @round
  if round.has_popped { return none }
  toy = try @rivals.at(round.board.turn)
  start = round.board.at_turn_start()
  tactics.plan_turn(try @sight(start.turn, start), toy.temperament(), @whim(start))
}

// A rival never thinks again partway through a turn, so it can be broken off and taken up again.
pub proof fn plans_last_the_turn(game: Game, seat: Seat) {
  claim if after_crank(game, seat) returns later and later.outcome() is none {
    later.rival_plan() == game.rival_plan()
  }

  claim if after_call(game, seat) returns later { later.rival_plan() == game.rival_plan() }
}

fn after_call(take game: Game, seat: Seat) -> Game {
  _ = game.call(seat)
  game
}

fn after_crank(take game: Game, seat: Seat) -> Game {
  _ = game.crank(seat)
  game
}
