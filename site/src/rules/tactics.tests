import random
import ./cast { Toy }
import ./habits { Tally, observe }
import ./helpers { round_with, take_turn }
import ./round { Round }

fn next_sight(round: Round) -> Sight {
  (seat, board) = (round.board.turn, round.board)
  Sight { seat, hand: round.hand_of(seat), board, habits: observe([], board) }
}

// It's the left seat's turn, after you've played five notes.
fn sight_after_your(manner: Manner) -> Sight {
  var round = round_with(:late, :late, :late)
  take_turn(edit round, 5, manner)
  next_sight(round)
}

fn notes_dared(toy: Toy, sight: Sight) -> Int { plan_turn(sight, toy.temperament(), Whim {}).notes }

test "a gasp scares a rival into a shorter turn, unless you're known for crying wolf" {
  var gasp = sight_after_your(:gasp)

  // Dr. Hoot will bear a risk of 0.85 * 28 / 53 here, which is 45%. After a calm stop, five notes
  // come to just over that. After a gasp, two notes come to 40% and three to 58%.
  expect notes_dared(:owl, sight_after_your(:calm)) == 4 and notes_dared(:owl, gasp) == 2
  gasp.habits.you.gasp = Tally { stops: 8 }
  expect notes_dared(:owl, gasp) == 7
}

test "at 33% belief, a rival plays as if you hadn't gasped" {
  // Dr. Hoot will bear a risk of 45%. With no hint, seven notes come to 44% and eight to 50%.
  var sight = sight_after_your(:gasp)
  sight.habits.you.gasp = Tally { stops: 3 }
  expect notes_dared(:owl, sight) == 7
}

test "Captain Tin dares more than Marzipan" {
  sight = sight_after_your(:calm)
  expect notes_dared(:robot, sight) > notes_dared(:rabbit, sight)
}

test "a rival stops short of their own trigger, and gasps if they're honest" {
  var round = round_with(:late, :early, :late)
  take_turn(edit round, 5)
  for gap in 1..=4 {
    plan = plan_turn(next_sight(round), Toy.robot.temperament(), Whim { gap })
    expect plan == Plan { notes: 12 - 5 - gap, manner: :gasp }
  }
}

test "far from their triggers, Baron Fox gasps and Marzipan doesn't" {
  sight = sight_after_your(:gasp)
  expect plan_turn(sight, Toy.fox.temperament(), Whim {}).manner == :gasp
  expect plan_turn(sight, Toy.rabbit.temperament(), Whim {}).manner == :calm
}

test "a rival who's handed their own trigger has to play it" {
  var round = round_with(:late, :early, :late)
  take_turn(edit round, 11)
  expect notes_dared(:rabbit, next_sight(round)) == 1
}

test "every toy arms each of its cards now and then" {
  var rng = random.new(1)
  for toy in Toy.all {
    expect Set.of(List.filled_by(100, _ => choose_card(toy.temperament(), edit rng))).size == 3
  }
}
