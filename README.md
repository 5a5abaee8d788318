# Crank If You Dare

A bluffing game on a jack-in-the-box, for you and two toy rivals. The box composes a new tune every round, and the page synthesizes all of its sound. It's written in Stet, whose pages are experimental, and has only been tried in Chromium.

    stet run --watch    # serves it at http://127.0.0.1:8080
    stet prove          # proves the claims
    stet test           # runs the tests, which need Node 22.15 or later and Chromium
    stet release        # writes the site to site/dist

## How to play
Arm one of your three cards (keys 1, 2, 3). On your turn, press **Crank** (C) for each note, or wind the handle clockwise. Then **Stop** (S), or stop with a **Gasp** (G) to make the others think that your trigger is close. Bank the most coins in six rounds. `?` shows the rules, and M mutes.

The browser remembers your results and the mute switch. A reload abandons the game in progress. An address such as `/?seed=7` always opens with the same tunes and cards, so a friend can try your deal.

## The rules that it keeps
From the brief:
- The box pops exactly on the earliest armed note, and whoever played it loses their round's earnings.
- Triggers never move after the tune starts.
- Every turn plays at least one note, even if that's the player's own trigger. Each extra note pays more.
- Rivals estimate danger from their own cards and everyone's stopping habits alone.

Decided here, where the brief is silent:
- A tune has 32 notes, and the first five are safe. Everyone gets an early, a middle and a late card, and no note is dealt twice.
- A turn's notes pay 1, 2, 3 and so on, times the stakes, which rise by one after every three turns. That's the reason to leave some of the tune for later, and to scare the others off it.
- A survivor gets 15 coins for having armed the middle card, or 25 for the late one. Without that, arming early won nearly every simulated game.
- A stop or a gasp is true if the player's own trigger is in the next four notes. It goes on their record once everyone can tell, and the worse the record, the less it's believed.
- Your hunch is the rivals' estimate, made from your cards. It takes every unknown note as equally likely before any stops, so it's a guess and not the true odds.
- The recap's "scared out of" counts the coins that a surviving rival would have safely cranked for had they ignored your gasps, judging each turn by itself.
- Players with equal top scores share the win.

## What's proved
These hold for every deal and every order of moves, for calls that return.
- No armed note is ever passed, and the box is open exactly when the last note played is armed.
- No move changes a hand, and a game can't drop or replace a round before its pop. Your trigger is the card that you chose.
- Every finished turn has at least one note. In a round, a crank or a stop is accepted exactly when it's legal, and a refused one changes nothing.
- Each note pays what the rules above say, to the player who cranked it, and more than the turn's note before.
- The player who pops the box banks nothing. The other two bank their earnings and their card's bonus, and dealing again changes nobody's score.
- No note is dealt twice, and none of the first five is dealt.
- Rivals can't peek. In two games with the same earlier rounds and the same moves so far, a player with the same hand has the same facts to estimate from, whatever the others hold. With the same random whim, a rival makes the same plan.
- A rival always plans at least one note, and never plans to play their own trigger unless it's the very next note.
- While the box is shut, the marks worked out for the roll are your own three cards and nothing else.

## What's only tested
- The danger estimate's figures, the counting of habits, the rivals' characters, the final totals and the "scared out of" count.
- That the deal is even, that tunes differ and are well formed, and that a few mindless strategies don't win most games.
- All that the page shows and does: the buttons, keys and winding, the rivals acting out their plans, saving, and the layout at four sizes.
- That the tune's pitches reach the speaker in order, and that Web Audio accepts them. No test judges how it sounds.

## The code
| In site/src | What it has |
|-|-|
| rules/ | The game, with no vars or views. Start with round.stet, then danger.stet and tactics.stet |
| music/ | The composer, each sound as a list of tones, and the synthesizer |
| play.stet | The game in progress, and the rivals' pacing |
| views/ | The stage, the roll and the controls, each with its own style sheet |

It uses Stet's look, dialog, tooltips, shortcuts, icons and data table. The paper roll is a drawing of the tune, so it's a plain list and not a data table.
