import ./board { Manner }
import ./game { Rivals }
import ./helpers { play_round }

test "only a gasp scares anyone, and never into earning more" (
  seed: Int,
  rivals: Rivals,
  manner: Manner,
) {
  var game = Game(seed, rivals)
  for _ in 0..6 {
    game.next_round()
    play_round(edit game, :late, 2, manner)
    outcome = game.outcome() else panic("the round was played out")
    coins = coins_scared_off(game, outcome)
    expect coins.you == 0 and coins.at(outcome.victim) == 0
    expect if manner == :calm {
      coins.left == 0 and coins.right == 0
    } else {
      coins.left >= 0 and coins.right >= 0
    }
  }
}

test "a rival whom your gasp saved from the pop wasn't scared out of anything" {
  // Note 17 is armed. Left to herself Marzipan would play it, but she stops after note 16.
  var game = Game(3, Rivals { left: :rabbit, right: :fox })
  play_round(edit game, :late, 15, :gasp)
  outcome = game.outcome() else panic("the round was played out")
  expect outcome.victim == :right and (notes_if_unafraid(game, board_after_gasp(15)) else 0) > 1
  expect coins_scared_off(game, outcome).left == 0
}

fn board_after_gasp(notes: Int) -> Board {
  var board = Board(:you)
  for _ in 0..notes { board.play_note() }
  board.pass_crank(:gasp)
  board
}
