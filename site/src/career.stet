// Your results so far, which this browser remembers.
import json { Json }
import storage

// A game is added inside its last crank, which a panic would undo. Saved figures can be anything.
must only panic explicitly

data Career { games: u32 = 0, wins: u32 = 0, best_score: Int = 0 }
Career is Json

live saved = storage.slot("crank.career", Career {})

pub live summary: Text? = describe(@saved.value)

fn describe(career: Career) -> Text? {
  if career.games == 0 { return none }
  games = Int(career.games).with_noun("game", "games")
  "You’ve won {Int(career.wins).with_commas()} of {games}, and your best score is {career.best_score}."
}

pub fn add_game(score: Int, has_won: Bool) {
  @saved.change(career => {
    career.games = career.games.saturating_add(1)
    if has_won { career.wins = career.wins.saturating_add(1) }
    career.best_score = max(career.best_score, score)
  })
}
