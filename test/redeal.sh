#!/bin/sh
# Adds ways of dealing afresh in mid-round to a copy of the project, and expects each to be refused.
set -eu
work=$(mktemp -d)
trap 'rm -rf "$work"' EXIT
mkdir "$work/site"
cp -R package.stet saved "$work"
cp -R site/src site/public site/index.html site/style.css "$work/site"
cd "$work"

cat >> site/src/rules/game.stet <<'END'

internal fn Game.dealt_again(self) -> Game {
  tunes = [compose_unlike([], dice(@seed, 0, :composing))]
  Game { seed: @seed, rivals: @rivals, tunes, dealt: deal_for(@seed, 0) }
}
END

cat >> site/src/rules/sitting.stet <<'END'

pub fn Sitting.redeal(edit self, seed: Int) {
  @game = Game(seed, @game.rivals)
  @transcript = Transcript { ..@transcript, seed, moves: [] }
}

pub fn afresh(was: Sitting) -> Sitting {
  Sitting { game: was.game.dealt_again(), transcript: Transcript { ..was.transcript, moves: [] } }
}
END

cp site/src/play.stet play.txt
expect_refusal() {
  cp play.txt site/src/play.stet
  printf '\ntask deal_again {\n  run while @is_your_turn\n\n  %s\n}\n' "$1" >> site/src/play.stet
  if stet check > report.txt 2>&1 || ! grep -q "error: $2" report.txt; then
    cat report.txt
    echo "This wasn't refused with $2: $1"
    exit 1
  fi
}

expect_refusal '@current.redeal(fresh_seed())' other-route
expect_refusal '@current = first_game()' other-route

# This one isn't a method, and doesn't call Game.new.
expect_refusal '@current = sitting.afresh(@current)' over-limits
