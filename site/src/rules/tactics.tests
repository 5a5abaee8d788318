import random
import ./board { Board }
import ./cards { Cards, Hand }
import ./cast { Toy }
import ./habits { Habit, Tally, observe }
import ./helpers { round_with, take_turn }
import ./round { Round }

fn next_sight(round: Round) -> Sight {
  (seat, board) = (round.board.turn, round.board)
  Sight { seat, hand: round.hand_of(seat), board, habits: observe([], board) }
}

// It's the left seat's turn, after you've played five notes.
fn sight_after_your(manner: Manner) -> Sight {
  var round = round_with(:late, :late, :late)
  take_turn(edit round, 5, manner)
  next_sight(round)
}

fn notes_dared(toy: Toy, sight: Sight) -> Int { notes_unforced(sight, toy.temperament(), Whim {}) }

test "a gasp scares a rival into a shorter turn, unless you're known for crying wolf" {
  var gasp = sight_after_your(:gasp)

  // Dr. Hoot will bear a risk of 0.85 * 28 / 53 here, which is 45%. After a calm stop, five notes
  // come to just over that. After a gasp, two notes come to 40% and three to 58%.
  expect notes_dared(:owl, sight_after_your(:calm)) == 4 and notes_dared(:owl, gasp) == 2
  gasp.habits.you.gasp = Tally { stops: 8 }
  expect notes_dared(:owl, gasp) == 7
}

test "at 33% belief, a rival plays as if you hadn't gasped" {
  // Dr. Hoot will bear a risk of 45%. With no hint, seven notes come to 44% and eight to 50%.
  var sight = sight_after_your(:gasp)
  sight.habits.you.gasp = Tally { stops: 3 }
  expect notes_dared(:owl, sight) == 7
}

test "Captain Tin dares more than Marzipan" {
  sight = sight_after_your(:calm)
  expect notes_dared(:robot, sight) > notes_dared(:rabbit, sight)
}

test "a rival stops short of their own trigger, and gasps if they're honest" {
  var round = round_with(:late, :early, :late)
  take_turn(edit round, 5)
  for gap in 1..=4 {
    plan = plan_turn(next_sight(round), Toy.robot.temperament(), Whim { gap })
    expect plan == Plan { notes: 12 - 5 - gap, manner: :gasp }
  }
}

test "far from their triggers, Baron Fox gasps and Marzipan doesn't" {
  sight = sight_after_your(:gasp)
  expect plan_turn(sight, Toy.fox.temperament(), Whim {}).manner == :gasp
  expect plan_turn(sight, Toy.rabbit.temperament(), Whim {}).manner == :calm
}

test "a rival who's handed their own trigger has to play it" {
  var round = round_with(:late, :early, :late)
  take_turn(edit round, 11)
  expect notes_dared(:rabbit, next_sight(round)) == 1
}

test "every toy arms each of its cards now and then" {
  var rng = random.new(1)
  for toy in Toy.all {
    expect Set.of(List.filled_by(100, _ => choose_card(toy.temperament(), edit rng))).size == 3
  }
}

test "a caller plays four notes or as many as they'd have dared, and stops for where they end" {
  var sight = sight_after_your(:gasp)
  expect plan_turn(sight, Toy.owl.temperament(), Whim {})
    == Plan { calls: true, notes: 4, manner: :calm }

  // Two notes would have left a trigger on 12 too far off to gasp about.
  var near = copy sight
  near.hand.armed = :early
  timid = Whim { courage: 0.6 }
  expect notes_unforced(near, Toy.rabbit.temperament(), timid) <= 2
  expect plan_turn(near, Toy.rabbit.temperament(), timid)
    == Plan { calls: true, notes: 4, manner: :gasp }

  sight.habits.you.gasp = Tally { stops: 8 }
  expect plan_turn(sight, Toy.owl.temperament(), Whim {})
    == Plan { calls: true, notes: 7, manner: :calm }
}

// You've played up to this note in one turn, and gasped.
fn sight_at(note: Int, hand: Hand, gasps: Tally) -> Sight {
  var board = Board(:you)
  for _ in 0..note { board.play_note() }
  board.pass_crank(:gasp)
  var habits = observe([], none)
  habits.you = Habit { gasp: gasps }
  Sight { seat: :left, hand, board, habits }
}

// The chance of getting through that gasp's four notes, as a fraction of whole numbers. Each
// unknown note counts once for the other rival. For you, a hinted one counts by the odds that
// you're honest.
fn exact_chance(note: Int, hand: Hand, gasps: Tally) -> (Int, Int) {
  var near = 0, far = 0
  for unknown in max(6, note + 1)..=32 {
    if hand.cards.has(unknown) { continue }
    if unknown <= note + 4 { near += 1 } else { far += 1 }
  }

  (truths, lies) = (gasps.true_warnings + 2, gasps.stops - gasps.true_warnings + 1)
  (hinted, plain) = if 100 * truths < 35 * (truths + lies) {
    (1, 1)
  } else {
    (17 * truths, 3 * lies)
  }

  if near == 0 { return (1, 1) }
  (far * far * plain, (near + far) * (near * hinted + far * plain))
}

test "a rival who may call does so from exactly their own chance up, even in a dead heat" {
  (toy, least) = each((Toy.rabbit, 25), (Toy.owl, 22), (Toy.fox, 20), (Toy.robot, 18))
  var dead_heats = 0
  for (middle, late) in [(15, 24), (19, 28), (23, 30), (21, 32)] {
    hand = Hand { cards: Cards { early: 9, middle, late }, armed: :late }
    for note in 1..late {
      for record in 0..100 {
        gasps = Tally { stops: record / 10 + record % 10, true_warnings: record / 10 }
        (through, all) = exact_chance(note, hand, gasps)
        may_call = late > note + 4
        plan = plan_turn(sight_at(note, hand, gasps), toy.temperament(), Whim {})
        expect plan.calls == (may_call and 100 * through >= least * all)
        if may_call and 100 * through == least * all { dead_heats += 1 }
      }
    }
  }

  expect toy != :rabbit or dead_heats > 0
}

test "Marzipan calls at exactly 25%, where the floats come to a hair less" {
  var board = Board(:right)
  for notes in [11, 1] {
    for _ in 0..notes { board.play_note() }
    board.pass_crank(:gasp)
  }

  var habits = observe([], none)
  habits.you.gasp = Tally { stops: 3 }
  habits.right.gasp = Tally { stops: 1, true_warnings: 1 }
  hand = Hand { cards: Cards { early: 9, middle: 15, late: 32 }, armed: :late }
  sight = Sight { seat: :left, hand, board, habits }

  // She gets past your trigger 15 times in 18, and past the other 15 times in 50.
  expect (chance_of_call(sight) else 1.0) < 0.25
  expect plan_turn(sight, Toy.rabbit.temperament(), Whim {}).calls
}
