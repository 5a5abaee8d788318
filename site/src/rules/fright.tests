import ./board { Manner }
import ./game { Rivals }
import ./helpers { play_round }

test "only a gasp scares anyone, and never into earning more" (
  seed: Int,
  rivals: Rivals,
  manner: Manner,
) {
  var game = Game(seed, rivals)
  for _ in 0..6 {
    game.next_round()
    play_round(edit game, :late, 2, manner)
    outcome = game.outcome() else panic("the round was played out")
    coins = coins_scared_off(game, outcome)
    expect coins.you == 0 and coins.at(outcome.victim) == 0
    expect if manner == :calm {
      coins.left == 0 and coins.right == 0
    } else {
      coins.left >= 0 and coins.right >= 0
    }
  }
}
