import ./helpers { play_round, usual_rivals }

fn play_game(seed: Int, rivals: Rivals, armed: Stretch, reach: Int) -> Game {
  var game = Game(seed, rivals)
  for _ in 0..round_count {
    game.next_round()
    play_round(edit game, armed, reach)
  }

  game
}

// What the turns of a round come to, from who played how far, gasped and called.
fn recount(outcome: Outcome) -> PerSeat<Int> {
  var pots = per_seat(_ => 0), rewards = per_seat(_ => 0)
  for turn, stop in outcome.board.stops {
    pots.at(stop.seat) += (1 + turn / 3) * stop.notes * (stop.notes + 1) / 2
    is_true = outcome.hands.at(stop.seat).trigger() <= stop.after + 4
    is_called = outcome.board.calls().any(call => call.gasp.after == stop.after)
    if is_called and outcome.board.played > stop.after + 4 {
      pots.at(stop.seat.next()) += pots.at(stop.seat) + 10
      pots.at(stop.seat) = 0
    }

    if is_called and is_true { rewards.at(stop.seat) += 30 }
    if stop.manner == :gasp and not is_called and not is_true { rewards.at(stop.seat) += 15 }
  }

  per_seat(seat => pots.at(seat) + rewards.at(seat))
}

type Reach = Int where 1 <= it <= 32

test "a game has six rounds, and its scores match a recount from the turns" (
  seed: Int,
  rivals: Rivals,
  armed: Stretch,
  reach: Reach,
  manner: Manner,
  calls: Bool,
) {
  var game = Game(seed, rivals)
  for _ in 0..6 {
    play_round(edit game, armed, reach, manner, calls: calls)
    game.next_round()
  }

  expect game.is_over() and game.outcomes().size == 6
  for seat in Seat.all {
    var total = 0
    for outcome in game.outcomes() {
      if outcome.victim == seat { continue }
      total += outcome.hands.at(seat).armed.bonus
      total += recount(outcome).at(seat)
    }

    expect game.score(seat) == total
    expect game.leaders().has(seat) == (Seat.all.map(other => game.score(other)).max() == total)
  }
}

test "the players take it in turn to go first" {
  var game = Game(1, usual_rivals)
  for first in [Seat.you, :left, :right, :you, :left, :right] {
    expect not game.is_over()
    game.next_round()
    game.arm(:late)
    expect game.round?.board.turn == first
    play_round(edit game, :late, 3)
  }
}

test "a second card can't be armed, and a round can't be skipped" {
  var game = Game(1, usual_rivals)
  expect not game.crank(:you)
  game.arm(:early)
  game.arm(:late)
  game.next_round()
  expect game.round_number() == 1 and game.round?.hand_of(:you).armed == Stretch.early
}

test "rivals can only be swapped before a game, and it can only start over once it's finished" {
  var game = Game(1, usual_rivals)
  game.swap_rival(:left)
  chosen = Rivals { left: :robot, right: :fox }
  for _ in 0..6 {
    game.next_round()
    expect not game.start_over(2)
    game.arm(:late)
    game.swap_rival(:right)
    expect not game.start_over(2)
    play_round(edit game, :late, 3)
  }

  expect game.is_over() and game.start_over(2) and game == Game(2, chosen)
}

test "a seed brings the same cards however the game is played, and new ones each round" {
  hands = [play_game(5, usual_rivals, :early, 1), play_game(5, usual_rivals, :late, 9)].map(
    game => game.outcomes().map(outcome => outcome.hands.left)
  )
  expect hands[0] == hands[1] and Set.of(hands[0]).size == 6
}

test "the dice for tunes, whims and arming guess a deal no better than chance" {
  (use, dealt_in) = (each(Use.arming, :composing, :whims), each(0..6))
  for round_index in 0..6 {
    // A deal's first draw is your early card, which is one of nine.
    var hits = 0
    for seed in 0..900 {
      var rng = dice(seed, round_index, use)
      if rng.between(6, 14) == deal_for(seed, dealt_in).you.early { hits += 1 }
    }

    expect 60 <= hits <= 140
  }
}

test "a game has six different tunes, even if the composer's first try repeats one" {
  // The first seed repeats round 1's tune in round 3. The second repeats its steps in round 2.
  var game = Game(each(28_580_747, 35_513_129, 1), usual_rivals)
  var melodies = Set<List<Int>>()
  for _ in 0..6 {
    game.next_round()
    melodies.add(game.tune().pins.map(pin => Int(pin.step)))
    play_round(edit game, :early, 32)
  }

  expect melodies.size == 6
}

test "no mindless way of playing wins most games" {
  set_time_limit(120s)
  (armed, reach) = (each(Stretch.early, :middle, :late), each(1, 32))
  games = List.filled_by(40, seed => play_game(seed, usual_rivals, armed, reach))
  expect games.count(game => game.leaders().has(:you)) <= 20
}

test "rivals remember your bluffs from one round to the next" {
  var game = Game(3, usual_rivals)
  play_round(edit game, :late, 1, :gasp)
  gasps = game.outcomes()[0].board.stops.count(stop => stop.seat == :you)
  game.next_round()
  game.arm(:late)
  remembered = game.sight(:left, Board(:left))?.habits.you.gasp
  expect gasps > 0 and remembered == habits.Tally { stops: gasps, true_warnings: 0 }
}

test "a toy keeps its character in either seat" {
  // Baron Fox arms early in a quarter of his rounds, and Marzipan in a tenth of hers.
  (fox, rabbit) = each((Seat.left, Seat.right), (Seat.right, Seat.left))
  rivals = if fox == :left { Rivals { left: :fox, right: :rabbit } } else { usual_rivals }
  var early = per_seat(_ => 0), bluffs = per_seat(_ => 0)
  for seed in 0..400 {
    var game = Game(seed, rivals)
    play_round(edit game, :late, 1)
    outcome = game.outcome() else panic("the round was played out")
    for seat in Seat.all {
      if outcome.hands.at(seat).armed == :early { early.at(seat) += 1 }
    }

    for stop in outcome.board.stops {
      if stop.manner == :gasp and not habits.was_true_warning(stop, outcome) {
        bluffs.at(stop.seat) += 1
      }
    }
  }

  expect 75 <= early.at(fox) <= 125 and 20 <= early.at(rabbit) <= 60
  expect bluffs.at(fox) > 8 * bluffs.at(rabbit)
}

test "a rival's plan is the same after their call and each note of their turn" (
  seed: Int,
  rivals: Rivals,
) {
  var game = Game(seed, rivals)
  for _ in 0..6 {
    game.next_round()
    game.arm(:late)
    while game.round is some(round) and not round.has_popped {
      (seat, planned) = (round.board.turn, game.rival_plan())
      plan = planned else Plan { notes: 1, manner: :gasp }
      if plan.calls { expect game.call(seat) and game.rival_plan() == planned }
      for _ in 0..plan.notes {
        _ = game.crank(seat)
        expect game.outcome() is not none or game.rival_plan() == planned
      }

      _ = game.stop(seat, plan.manner)
    }
  }
}

test "whoever goes first, switching is the same as arming the last card at once" (
  seed: Int,
  first: Stretch,
  switches: List<Stretch>,
) {
  var game = Game(seed, usual_rivals)
  for _ in 0..3 {
    var direct = copy game, armed = first
    game.arm(first)
    for card in switches {
      expect game.switch_card(card) == (card != armed)
      armed = card
    }

    direct.arm(armed)
    expect game == direct
    play_round(edit game, armed, 3)
    game.next_round()
  }
}

test "you can't switch before you've armed, nor once anyone has played a note" {
  var game = Game(3, usual_rivals)
  for first in Seat.all {
    expect not game.switch_card(:late)
    game.arm(:early)
    expect game.crank(first) and not game.switch_card(:late)
    while game.crank(first) {}
    expect not game.switch_card(:late) and game.outcome()?.hands.you.armed == Stretch.early
    game.next_round()
  }
}
