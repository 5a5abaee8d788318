# Crank If You Dare

A bluffing game on a jack-in-the-box, for you and two toy rivals. The box composes a new tune every round, and the page synthesizes all of its sound. It's written in Stet, whose pages are experimental, and has only been tried in Chromium.

    stet run --watch    # serves it at http://127.0.0.1:8080
    stet prove          # proves the claims
    stet test --scripts # runs the tests, which need Node 22.15 or later and Chromium
    stet release        # writes the site to site/dist

## How to play
Arm one of your three cards (keys 1, 2, 3). Until the round's first note is played, you can **switch** to either of the other two, by its button or the same key. On your turn, press **Crank** (C) for each note, or wind the handle clockwise. Then **Stop** (S), or stop with a **Gasp** (G) to make the others think that your trigger is close. If the rival before you gasped, you may **Call the bluff** (B) before your first note. Bank the most coins in six rounds. `?` shows the rules, and M mutes. The rivals wait while the rules are open, and M is the only shortcut that works there.

The offer of a call reads like "Take 13 coins · hunch: 82%". That figure is your hunch of getting through the four notes. It knows the gasper's record but not their character, so it can be far out either way.

The browser remembers your results and the mute switch, and the page says so if it can't save them.

From "Start the game" on, a reload brings back the game as it stood, or the round's recap if the box has popped. So do Back and Forward, even if you've played on in a later visit. Each tab has its own game. **Closing the tab, or going to another deal's address in it, abandons the game uncounted.** If what was kept can't be read, or isn't a game that the rules could have produced, the page opens at the lobby with a new game, and your results stay. If the game can't be saved, play goes on, and the page says so once in that game. A reload or Back then opens the lobby, and never an earlier move. A browser that duplicates a tab, or reopens a closed one, may bring its game along, but that game is only counted the first time that it's finished.

An address such as `/?seed=7` always opens with the same tunes and cards, so you and a friend can try the same deal. That game is practice, and changes none of your results. "Play again" and "Change rivals" take the seed out of the address, and begin an ordinary game. The seed can be any whole number, however long, and negative or not, though two seeds may happen to share a deal. One that isn't a whole number is ignored.

A round is played without scrolling, with every move that you're offered wholly in sight, in any window at least 601 wide and 600 high, and on a phone as small as 360 by 640 or 844 by 390. The lobby, the rules and the score sheet may scroll.

## The rules that it keeps
From the brief:
- The box pops exactly on the earliest armed note, and whoever played it loses their round's earnings.
- Triggers never move after the tune starts.
- Every turn plays at least one note, even if that's the player's own trigger. Each extra note pays more.
- Rivals estimate danger from their own cards and everyone's stopping habits alone.

From the owner:
- Reloading, opening the rules, or leaving a game and coming back to it, at any moment and however often, never stalls it or changes how it goes. No move is undone or repeated, no trigger moves, and no rival plays differently.
- A finished game is counted in your results exactly once, and a practice game never.
- It's enough that the triggers are hidden from honest players.
- Straight after a gasp, before their first note, the next player may call it, unless their own trigger is in the next four notes. The caller plays those four, at the usual pay, before they can stop or gasp, and may crank on. A calm stop can't be called, and a call can't be taken back.
- If the box is still shut after the fourth note, the caller at once takes all that the gasper has this round, and 10 more. Those coins can be lost like any others of the round. If the box pops on any of the four, the caller takes nothing. Banked coins and card bonuses are never taken.
- At the pop, a survivor banks 30 more if a true gasp of theirs was called, whoever's trigger popped, and 15 for each false gasp that wasn't called, believed or not. Each gasp is paid for once at most, and stakes multiply none of this.
- A rival who may call does so exactly when their own estimate of getting through the four notes, before rounding, is at least 25% for Marzipan, 22% for Dr. Hoot, 20% for Baron Fox or 18% for Captain Tin. They play four notes, or as many as they'd have dared anyway if that's more, and choose how to stop for where they end.
- Estimates and records read nothing into a call, and a turn with a call adds nothing to "scared out of".
- Until the pop, no coin, offer or face tells you anything of a rival's cards beyond the moves made.
- A game that was kept before there were calls opens the lobby, uncounted, and your results stay.
- After arming, you may switch to either of your other two cards, as often as you like and at no cost, until the tune starts. The round goes exactly as if you had armed your final card at once, with its bonus. The rivals keep their cards and learn nothing of it, and neither the records nor the recap mention it.
- The offer of a switch ends with the tune's first note, whoever plays it. There's no "Ready" button, and a rival who goes first takes no longer over it because you switched.
- A reload never undoes or repeats a switch.
- A switch sounds like arming, and leaves Crank where it is, with the focus. Neither a hurried press meant for Crank nor a double click on a card switches anything.
- A double click or tap on a card arms it, plays no note, and leaves Crank with the focus, so that Enter and Space crank.

Decided here, where the brief is silent:
- A tune has 32 notes, and the first five are safe. Everyone gets an early, a middle and a late card, and no note is dealt twice.
- A double click on the offer switches once.
- While the tune is being cranked, a click or tap only moves the focus to Crank or a button in the top bar, and selects no text outside the rules.
- An ordinary game never opens at a whole-number seed's address. That goes for one that was dealt there at random, back when long seeds were ignored.
- A tune is new if its run of notes differs from every earlier round's in that game. Another title, key or rhythm isn't enough.
- A turn's notes pay 1, 2, 3 and so on, times the stakes, which rise by one after every three turns. That's the reason to leave some of the tune for later, and to scare the others off it.
- A survivor gets 15 coins for having armed the middle card, or 25 for the late one. Without that, arming early won nearly every simulated game.
- A stop or a gasp is true if the player's own trigger is in the next four notes. It goes on their record once everyone can tell, and the worse the record, the less it's believed.
- While belief in a player's gasps is under 35%, before rounding, they count for nothing in any estimate, and scare nobody out of any coins. They still go on the record. A rival judges by the records at the start of their turn, and scoffs just if they're ignoring the gasp and haven't called it.
- Your hunch is the rivals' estimate, made from your cards. It takes every unknown note as equally likely before any stops, so it's a guess and not the true odds.
- The recap's "scared out of" counts the coins that a surviving rival would have safely cranked for had they ignored your gasps, judging each turn by itself. It doesn't suppose a call that they didn't make.
- A rival calls the moment that the gasp is made, so they never look scared first, and no face gives a call away before it's made.
- Players with equal top scores share the win.

## Known limits
- A result that couldn't be saved is lost, even after a reload with room.
- If you open the rules while holding the handle, winding still plays notes.
- M and `?` do nothing in the score sheet, and the keys may fail on other keyboard layouts.
- In the tab where a deal was finished, its address reopens the last recap.
- When a rival goes first, you have about a second to switch cards.

## What's proved
These hold for every deal and every order of moves. They're about the game's rules. What the page draws, plays and saves is only tested.

They don't promise that the page never panics or stalls. Only the rules' own switch, call, crank and stop, and counting a game in your results, are proved never to panic. Working out a rival's turn and acting it out aren't.

Below, a rival's *plan* is what they decide at the start of their turn: whether to call, how many notes to play, and how to stop.

**The moves**
- No armed note is ever passed, and the box is open exactly when the last note played is armed.
- Once a note has been played, no move changes a hand. Before that, only yours can change, by a switch. No move drops or restarts a round before its pop. Your trigger is the card that you last chose.
- A crank is accepted exactly when the cards are armed, the box is shut and it's that player's turn. So is a stop, once they've played a note, or four if they called. A rival's move must also be the next of their plan, and that one is always accepted. A refused move changes nothing.
- A crank plays one note, and pays what the rules above say to the player who cranked it. Each note of a turn pays more than the one before. A stop or a gasp is recorded as it was made, and passes the crank on without skipping anyone.
- A rival has a plan exactly when it's their turn. It has at least one note, and doesn't reach their own trigger unless that's the turn's first note. No call or note changes the plan, so a turn that's broken off ends as it would have.

**Switches**
- You can switch to a card exactly when you've armed a different one and nobody has played a note. You're offered just those cards.
- After any run of switches, the game is the very one that arming your last card at once would have made. So the rivals' cards and plans, the bonus, the records and the recap are the same too. Only the list of moves that's kept for a reload shows the switches.

**Calls**
- A call is accepted exactly from the player after a gasp, before their first note, if they haven't called it already and their own trigger isn't in the next four notes. It plays no note and moves no coin, and no move takes it back. You're offered one just when it would be accepted, for just the coins that it would take.
- A caller plays all four notes unless the box pops first, and none of them is their own trigger.
- The fourth note takes the gasper's coins for the round and 10 more, just if the box stays shut. No other move takes a coin from anyone before the pop.
- No gasp is called twice. One that has paid its caller really was a bluff, and earns its maker nothing.
- A rival calls exactly when their plan says to. They wear a caller's face only from the call until their turn ends or the box pops. Which gasps they call is only tested.

**The game**
- Everyone has an early, a middle and a late card. No note is dealt twice, and the box never pops in the first five notes or on a spare card.
- No two rounds of a game have the same melody, even in another key or rhythm. The composer checks each tune against the earlier ones, and tries again if it repeats one. That it always finds a new one is only tested.
- The player who pops the box banks nothing, and the other two bank their coins, their card's bonus, 30 for a true gasp that was called and 15 for each false one that wasn't, and nothing else. A score is the sum of what was banked, and the winners are those whom nobody beats.
- Each round starts with empty pots, the players take it in turn to go first, and the game is over exactly at the sixth pop.
- Rivals can only be swapped until the game's first card is armed. Play again and Change rivals only work after the sixth pop.
- The records count each stop and gasp once, by the rule above. One that's recorded as false before the pop really was false. You're shown the records that the rivals are given, though a rival goes by them as they stood when their turn began.
- A note is only suspected more than usual if a calm stop or a believed gasp came in the four notes before it. The rest is only tested: how that becomes a risk, that an ignored gasp adds nothing to it, and that belief ends just under 35%.

**Reloading and results**
- Whatever has been played, making the game's list of moves again brings back the very same game. A list of moves is refused exactly if one of them would have been refused in play.
- Until a game is over, the rules never deal it afresh or drop a move from that list. Any method that's added to `Sitting` later has to keep this too.
- The game after Play again or Change rivals is never practice.
- The seed in an address is accepted exactly when it's a whole number, however long, and one that fits in 64 bits is used as it is. It's only tested that longer ones get different deals, and that the page deals from the seed and makes that game practice.
- A game that's added to your results counts as one, until the count reaches 4,294,967,295, and adding it again changes nothing. Games are told apart by their seeds, of which there are a billion. Your wins and best score are only tested.

**The secrets**
- Rivals can't peek. Given the same own hand, the same moves this round and the same stopping habits, a player has the same facts to estimate from, whatever the others hold. With the same *whim*, the dash of chance that a rival gets each turn, they make the same plan, and so the same call.
- A whim comes from the seed, the round and the turn alone, and doesn't depend on anyone's hand.
- The rivals choose which card to arm by their characters and by chance, whichever you armed and whatever was dealt.
- Until the pop, the *scene*, which is all that the views are told of a game, is the same after the same moves, whatever the rivals hold or have armed. The coins, the offer of a call and the faces all come from it. Once you've armed a card, its roll marks your trigger and your two spares, and nothing else.

**What the page may do.** The compiler checks these, by package.stet and app.stet.
- It asks a game for nothing but the scene and a rival's plan, and asks for a plan only where it acts it out.
- It builds or restores a game only when it's opened or returned to, or when the rules let it start over. It may use just five named functions of sitting.stet, so it can't reach a new way of replacing a game. test/redeal.sh tries three such ways.
- Every move goes through `play.make`. That this saves the game is only tested.
- A view can't make a rival's move, or read the kept game through kept_game.stet.

### Where the proofs stop
- No claim covers what a view draws from the scene, or which of your moves a button asks for.
- play.stet holds the game. It's trusted to show no more of a rival's plan than the moves, and never to put back an earlier copy of the game, which would undo a move.
- The kept game isn't signed. Someone who edits it into another game that the rules allow gets that game.
- The deal, the rivals' choices of card, the tunes and the whims each have their own stream of one seed. That the streams look unrelated rests on Stet's generator, and is only spot-checked by a test. Someone who knows the seed, or opens the browser's debugger, can find the triggers.

## What's only tested
- The danger estimate's figures and the "scared out of" count, each against a plain model, and that a trigger never shows a risk of 0%.
- That a rival scoffs just when they ignore a gasp without calling it, and isn't then scared out of anything.
- The hunch of getting through a call, that each toy calls from exactly their own figure up, and how far a caller then goes. The first two are compared with exact fractions, since an estimate within 10⁻¹³ of the figure counts as reaching it.
- Writing the moves to the tab's storage and reading them back, which address a game belongs to, that a game from before calls opens the lobby and one from before switches opens as it stood, that the rivals wait for the rules, and that every finished game but a practice one is added to your results. One whole game is interrupted after every move.
- That Back to a page that the browser kept in memory goes on just as a reload would, at moments drawn from random games. The tests stand in for the browser there, by sending the page its event.
- That a switch makes its sound, leaves Crank in place with the focus, doesn't delay a rival, and isn't made by a double click or a hurried press.
- That Crank has the focus after a double click or tap on a card, a switch, a call or the rules' Close button, at points and sizes drawn at random.
- The rivals' characters, that the deal is even and new at each visit, that tunes are well formed and differ between games, and that a few mindless strategies don't win most games.
- All that the page shows and does: the buttons, keys and winding, the recap's sums, hurried presses, saving from two tabs or with no room, and the layout at 13 widths, on six phone screens, and in windows from 601 by 600 up, both the tightest ones and others drawn at random. Whole games are played on the page, to see that each round plays its own tune and the rivals act out exactly their plans.
- That the tune's pitches reach the speaker in order, and that Web Audio accepts them. No test judges how it sounds.

Two things were only checked by hand, in Chromium: a real Back to a page that the browser had kept in memory, and that notes don't pile up while a reloaded page isn't yet allowed to make sound.

## The code
| In site/src | What it has |
|-|-|
| rules/ | The game, with no vars or views. Start with round.stet, then danger.stet and tactics.stet. sitting.stet writes a game down and brings it back, scene.stet is what the page may know, and secrecy.stet proves that nobody can peek |
| music/ | The composer, each sound as a list of tones, and the synthesizer |
| play.stet | The game in progress, and the rivals' pacing |
| kept_game.stet | The copy of the game in the tab's storage |
| views/ | The stage, the roll and the controls, each with its own style sheet |

It uses Stet's look, dialog, toasts, tooltips, shortcuts, icons and data table. The paper roll is a drawing of the tune, so it's a plain list and not a data table.
