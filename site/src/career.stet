// Your results so far, which this browser remembers.
import json { Json }
import storage

// A game is added inside its last crank, which a panic would undo. Saved figures can be anything.
must only panic explicitly

data Career {
  games: u32 = 0,
  wins: u32 = 0,
  best_score: Int = 0,
  // A browser can duplicate a tab with its game, so each game is known by its seed.
  counted_seeds: List<Int> = [],
}

Career is Json

live saved = storage.slot("crank.career", Career {})

pub live summary: Text? = describe(@saved.value)

fn describe(career: Career) -> Text? {
  if career.games == 0 { return none }
  games = Int(career.games).with_noun("game", "games")
  "You’ve won {Int(career.wins).with_commas()} of {games}, and your best score is {career.best_score}."
}

pub fn add_game(seed: Int, score: Int, has_won: Bool) {
  @saved.change(career => career.add(seed, score, has_won))
}

fn Career.add(edit self, seed: Int, score: Int, has_won: Bool) {
  // A game counts the first time that it's added, and never again.
  claim @counted_seeds.has(seed)
    and (every earlier in old @counted_seeds { @counted_seeds.has(earlier) })
  claim if old @counted_seeds.has(seed) {
    identical(self, old self)
  } else {
    @games == min(old @games + 1, u32.max_value())
  }

  if @counted_seeds.has(seed) { return }
  @counted_seeds.push(seed)
  @games = @games.saturating_add(1)
  if has_won { @wins = @wins.saturating_add(1) }
  @best_score = max(@best_score, score)
}
