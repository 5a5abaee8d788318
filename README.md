# Crank If You Dare

This is a bluffing game on a jack-in-the-box, for you and two toy rivals. Each player secretly rigs one note of a tune, and then you take turns cranking through it. Every note earns coins, but whoever plays a rigged note pops the box and loses the round's coins. The player who has banked the most after six rounds wins.

## Starting it
The game is a web page that composes its own tunes and synthesizes its own sound. It's written in Stet, whose pages are experimental, and has only been tried in Chromium. You need Stet and Node 22.15 or later.

Run `stet run --watch`, open http://127.0.0.1:8080, and press "Start the game". Press `?` to read the rules there, and M to mute.

## How a round goes
1. **Arm a note.** You're dealt three cards, each with the number of a note. Click one, or press 1, 2 or 3. That note is your *trigger*, and each rival has a secret one too.
2. **Crank for coins.** On your turn, press Crank (C) for each note, or wind the handle clockwise. A turn's notes pay 1, 2, 3 coins and so on, times the *stakes*, which start at one and rise by one after every three turns.
3. **Stop, or gasp.** After at least one note, you may pass the crank on with Stop (S) or Gasp (G). Stopping hints that your trigger is in the next four notes, and a gasp shouts it. You may be bluffing, to scare the others into short turns.
4. **Call a bluff.** If the rival before you gasped, you may call it (B), and must then play the next four notes. If the box stays shut, you take the gasper's coins for the round, and 10 more.
5. **Pop!** The first trigger that's played pops the box, even if it's the player's own. That player banks nothing this round. The other two bank their coins, with any bonus for their card and their gasps.

### An example
Open `/?seed=7` in a new tab, and start the game against Marzipan and Baron Fox.

1. Your cards are 12, 23 and 24. Arm 24.
2. Crank three times, for 1 + 2 + 3 = 6 coins, and stop.
3. Marzipan plays five notes for 15 coins. Baron Fox plays six for 21, and gasps.
4. Call the bluff, and crank four times. The stakes are now two, so those notes pay 20. The box stays shut, and you take his 21 coins and 10 more. You now have 57. Stop.
5. Marzipan plays two more notes. Baron Fox then has to play note 21, which is his own trigger, and the box pops.
6. You bank 82, which is your 57 and 25 for your late card. Marzipan banks 46, and Baron Fox nothing.

## The rules
These go with the five steps above. A rule that's marked **Always** must always hold.

### Cards and switches
- A tune has 32 notes, and the first five are safe. Everyone gets an early, a middle and a late card, and no note is dealt twice.
- Each round has a new tune, whose run of notes differs from every earlier round's in that game. Another title, key or rhythm isn't enough.
- After arming, you may switch to either of your other cards, by its button or its key, as often as you like and at no cost. The offer ends with the tune's first note, whoever plays it. There's no "Ready" button, and a rival who goes first takes no longer because you switched.
- **Always:** a round in which you switched goes exactly as if you had armed your final card at once, with its bonus. The rivals keep their cards and learn nothing, and neither the records nor the recap mention it.
- **Always:** triggers never move after the tune starts.

### Turns, gasps and calls
- **Always:** every turn plays at least one note, even if that's the player's own trigger, and the box pops exactly on the earliest armed note.
- The players take it in turn to go first in a round.
- A stop or a gasp is *true* if the player's own trigger is in the next four notes. It goes on their *record* once everyone can tell, and the worse the record, the less they're believed.
- Only a gasp can be called, and only by the next player, before their first note. They can't call if their own trigger is in the next four notes, and can't take a call back.
- **Always:** a caller plays all four notes, unless the box pops first. The notes pay as usual, and the caller may crank on afterward.
- A caller takes the coins as soon as the fourth note leaves the box shut, and can lose them like any others of the round. If the box pops on any of the four, they take nothing. Banked coins and card bonuses are never taken.

### Banking
- A survivor gets 15 coins for having armed the middle card, or 25 for the late one, since arming early would otherwise nearly always win.
- A survivor also gets 30 if a true gasp of theirs was called, whoever's trigger popped, and 15 for each false gasp that wasn't called, believed or not. The stakes multiply neither these nor what a call takes.
- **Always:** each gasp is paid for once at most.
- Players with equal top scores share the win.

### The rivals and your hunch
- **Always:** rivals estimate danger, and decide to call, from their own cards and everyone's stopping habits alone.
- **Always:** until the pop, no coin, offer or face tells you anything of a rival's cards beyond the moves made. It's enough that the triggers are hidden from honest players.
- While belief in a player's gasps is under 35%, before rounding, those gasps count for nothing in any estimate and scare nobody out of any coins. They still go on the record. Estimates and records read nothing into a call.
- A rival goes by the records at the start of their turn, and scoffs just if they're ignoring a gasp and haven't called it.
- A rival who may call does so exactly when their estimate of getting through, before rounding, is at least 25% for Marzipan, 22% for Dr. Hoot, 20% for Baron Fox or 18% for Captain Tin. They call the moment that the gasp is made, and never look scared first. They play four notes, or as many as they'd have dared anyway if that's more, and choose how to stop for where they end.
- Your *hunch* is the same estimate, made from your cards. It's the risk on the roll and on Crank, and the chance of getting through in an offer such as "Take 13 coins · hunch: 82%". It takes every unknown note as equally likely before any stops, and knows a gasper's record but not their character, so it can be far out either way.
- The recap's "scared out of" counts the coins that a surviving rival would have safely cranked for had they ignored your gasps, judging each turn by itself. A turn with a call adds nothing, and it supposes no call that wasn't made.

### Reloads and results
- **Always:** reloading, opening the rules, or leaving a game and coming back to it, at any moment and however often, never stalls it or changes how it goes. No move, call or switch is undone or repeated, no trigger moves, and no rival plays differently.
- From "Start the game" on, a reload brings back the game as it stood, or the recap if the box has popped. So do Back and Forward, even if you've played on in a later visit.
- Each tab has its own game. Closing the tab, or going to another deal's address in it, abandons the game uncounted.
- **Always:** a finished game is counted in your results exactly once, even if the browser has copied it into a duplicated or reopened tab.
- The browser remembers your results and the mute switch, and the page says so if it can't save them. If a game can't be saved, play goes on, and the page says so once in that game. A reload or Back then opens the lobby, and never an earlier move.
- If a kept game can't be read, isn't one that the rules could have produced, or was kept by a version without calls, the page opens the lobby with a new game. The old one isn't counted, and your results stay. A game that was kept by a version without switches opens as it stood.

### Practice deals
- **Always:** an address with a whole-number seed, such as `/?seed=7`, opens the same tunes and cards every time. That game is practice, and never counts in your results.
- So an ordinary game never opens at such an address, even one that an older version dealt there at random because the seed was long.
- A seed can be of any length, and negative or not, though two seeds may happen to share a deal. One that isn't a whole number is ignored. A plus sign has to be written `%2B`, since `+` in an address is a space.
- "Play again" and "Change rivals" take the seed out of the address, and begin an ordinary game.

### The screen and the controls
- **Always:** a round is played without scrolling, with every move that you're offered wholly in sight, in any window at least 601 wide and 600 high, and on a phone as small as 360 by 640 or 844 by 390. The lobby, the rules and the score sheet may scroll.
- A double click or tap on a card arms it, and one on the offer of a switch switches once. Neither plays a note or does anything more, and a hurried press that's meant for Crank never switches.
- In your turn, arming, switching or calling leaves Crank with the focus, so that Enter and Space crank. A switch sounds like arming, and doesn't move Crank.
- While the tune is being cranked, a click or tap only moves the focus to Crank or a button in the top bar, and selects no text outside the rules.
- The rivals wait while the rules are open, and M is the only shortcut that works there.

### Known limits
- A result that couldn't be saved is lost, even after a reload with room.
- If you open the rules while holding the handle, winding still plays notes.
- M and `?` do nothing in the score sheet, and the keys may fail on other keyboard layouts.
- In the tab where a deal was finished, its address reopens the last recap.
- When a rival goes first, you have about a second to switch cards.

## What's proved
These hold for every deal and every order of moves. They're about the game's rules, and not about what the page draws, plays or saves.

- **The deal** is as the rules above say. No two rounds of a game have the same melody, because the composer checks each tune and tries again.
- **The pop** comes exactly on the earliest armed note, and no hand changes once a note has been played.
- **Your moves** are accepted exactly when the rules allow them, and a refused move changes nothing. You're offered just the calls and switches that would be accepted.
- **Switching** leaves the very game that arming your last card at once would have made.
- **A caller** plays all four notes unless the box pops, and never their own trigger among them. No gasp is called twice, and one that has paid its caller was a bluff and earns nothing.
- **The coins** that each note pays, each call takes and each player banks are exactly those in the rules. A score is the sum of what was banked, and the winners are those whom nobody beats.
- **The order of play** skips nobody, and the game ends exactly at the sixth pop. Rivals can only be swapped before its first card is armed, and you can only start over once it has ended.
- **The records** count each stop and gasp once, and never wrongly as false. You're shown the ones that the rivals are given. A note is only suspected more than usual just after a calm stop or a believed gasp.
- **A rival keeps to the plan** that they made as their turn began, even if it's broken off. It only reaches their own trigger if that's the turn's first note. They look like a caller only while they are one.
- **Rivals can't peek.** With the same hand, moves, records and dash of chance, a rival makes the same plan, whatever the others hold. That dash doesn't depend on anyone's hand, and nor does their choice of card.
- **Nor can the views.** Until the pop, all that they're told of a game is the same after the same moves, whatever the rivals hold.
- **A game's list of moves** brings back the very same game, and is refused exactly if one of its moves would have been. Until a game is over, the rules never deal it afresh or drop a move.
- **A seed** is accepted exactly when it's a whole number, and one that fits in 64 bits is used as it is. The game after "Play again" or "Change rivals" is never practice.
- **A result** counts once however often it's added, up to 4,294,967,295 games. Games are told apart by their seeds, of which there are a billion.

The compiler also checks the limits in package.stet and app.stet. Only play.stet can make a move or use kept_game.stet. It can ask for a rival's plan only where it acts that out, and can replace the game only when the page is opened or returned to, or when the rules let it start over. test/redeal.sh tries three ways round that.

### Where the proofs stop
- Only the rules' own switch, call, crank and stop, reading a seed and counting a result are proved never to panic. Working out a rival's turn and acting it out aren't, and nothing proves that the page never stalls.
- No claim covers what a view draws, or which move a button asks for.
- play.stet is trusted to show no more of a rival's plan than the moves, and never to put back an earlier copy of the game.
- The kept game isn't signed, so someone who edits it into another game that the rules allow gets that game.
- The deal, the rivals' choices and the tunes have separate streams of one seed. That they look unrelated rests on Stet's generator, and is only spot-checked. Someone who knows the seed, or opens the browser's debugger, can find the triggers.

## What's only tested
- **The estimates.** The figures of a risk and of "scared out of" are compared with plain models. Which gasps a rival calls is compared with exact fractions, since an estimate within 10⁻¹³ of their figure counts as reaching it. Tests also cover how far a caller goes, that belief ends just under 35%, when a rival scoffs, and that a trigger never shows a risk of 0%.
- **Chance and character.** Tests check the rivals' characters, that the deal is even and new at each visit, that the composer finds a new, well-formed tune, and that a few mindless strategies don't win most games.
- **Saving.** Tests cover the tab's storage, older kept games, full storage, two tabs at once, which deal an address opens and whether it counts, and your wins and best score. One whole game is interrupted after every move. Back is tried at random moments, by sending the page the browser's event.
- **The page.** Tests cover its words and sums, the buttons, keys and winding, the focus, and double or hurried presses. They play the example above, and whole games in which the rivals have to act out exactly their plans.
- **The layout.** It's measured at 13 widths, on six phone screens, and in windows from 601 by 600 up, both the tightest ones and others drawn at random.
- **The sound.** The tune's pitches reach the speaker in order, and Web Audio accepts them. No test judges how it sounds.

Two things were only checked by hand, in Chromium. One is a real Back to a page that the browser had kept in memory. The other is that notes don't pile up while a reloaded page isn't yet allowed to make sound.

## Working on it
    stet test --scripts # runs the tests, which also need Chromium
    stet prove          # proves the claims
    stet release        # writes the site to site/dist

| In site/src | What it has |
|-|-|
| rules/ | The game, with no vars or views. Start with round.stet, then danger.stet and tactics.stet. sitting.stet writes a game down and brings it back, scene.stet is what the page may know, and secrecy.stet proves that nobody can peek |
| music/ | The composer, each sound as a list of tones, and the synthesizer |
| play.stet | The game in progress, and the rivals' pacing |
| kept_game.stet | The copy of the game in the tab's storage |
| focus.stet | How Crank keeps the focus. Read it before you add a button |
| layout.css | Every layout, with its name and the windows that get it |
| views/ | The stage, the roll and the controls, each with its own style sheet |
| page_helpers.tests | The helpers that the page's tests share |

It uses Stet's look, dialog, toasts, tooltips, shortcuts, icons and data table. The paper roll is a drawing of the tune, so it's a plain list and not a data table.
