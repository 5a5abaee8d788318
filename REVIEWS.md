# Reviews

## 2027-01-09, of commit 8a8d24d
Two bugs, both rare. Neither loses a kept game or miscounts a coin.

### Bugs, worst first
**1. Going Back to the game can panic, and leave the rivals stuck.** It needs a browser that keeps pages in memory for Back, as Chromium does.
- *Input,* all in one tab:
  1. Open `/?seed=3`, start, arm 25, crank three notes and stop.
  2. Once Baron Fox has played note 9, and before he stops, go to some other page.
  3. Enter `/?seed=3` again, without using Back. The game resumes. Crank until you pop the box, on 17.
  4. Press "Next round", arm 10, and open the rules before Marzipan's first note.
  5. Press Back twice, which returns to the first visit.
- *Right answer:* round 2 as it stood, with Marzipan starting to play about a second later. README.md says that the game comes back as it stood, and that the rivals wait only while the rules are open.
- *What it did:* it showed round 2, and then "Something went wrong.", with an uncaught exception. After 30 seconds it still said "Marzipan has the crank.", with no note played, and C, S and G did nothing. A reload gets her going, and so does opening and closing the rules.
- It happened in all three tries, one of them with the same deal as an ordinary game at `/`. It also happened without the rules, by going Back within a second of arming. It didn't when Marzipan had already played a note of round 2, or when step 2 was in her turn.

**2. A long whole number as the seed silently gives a random deal, which counts in your results.**
- *Input:* open `/?seed=12345678901234567890` twice, and finish each game.
- *Right answer:* the same tunes and cards both times, as practice, or else a word that the seed can't be used. README.md says that such an address always opens the same deal and changes no results, and that only "a seed that isn't a whole number is ignored".
- *What it did:* the first cards were 14, 15 and 26, and then 6, 15 and 28, with different tunes. Neither score sheet said that it was practice, and the results went from none to "0 of 2 games". 9223372036854775807 works as a seed, and 9223372036854775808 is the first that doesn't.

### For the owner to decide
- **In rounds 2, 3, 5 and 6, you have just 1.1 seconds to switch cards.** The ticket asks for until your own first crank, and README.md's question explains why it's less. In round 2 of `/?seed=3`, I armed 10, and the offer went after 1,102 ms. Key 3 then did nothing, and the page didn't say why. That's hardly time to notice a slip of the thumb, so the ticket's complaint stands in four rounds of six.
- **A result that couldn't be saved is lost for good.** With storage full at the last pop, the page does warn, though the score sheet counts the game. After I made room and reloaded, the finished game came back, but it wasn't in the results.
- **A quick second click on the offer is ignored.** Arm 12 in `/?seed=3`, click 19, and click the 12 that takes its place 0.4 seconds later. 19 stays armed. That's the price of "a double click switches once".
- **A double click on the late card takes the focus off Crank,** by mouse or touch, so Enter and Space don't crank. C still does.
- **M doesn't mute while the score sheet is open,** and `?` does nothing there. README.md names no such exception.

### What I tried, and found right
All of it was on the built page in headless Chromium, apart from the last line. Nobody listened to the sound, and no real phone was used.
- 300 whole games of random play, with various rivals, switches, calls, reloads and the rules opened, at 1280 by 800, 360 by 640 and 844 by 390. The pops, coins, records, hunches, offers of a call and the recap's sums all matched a separate model of the rules. No round scrolled at your turn, the deal or the recap, and no switch moved Crank.
- 12 games played twice, once plainly and once with switches, reloads and the rules opened throughout. Each pair had the same calls, notes and stops, and the same last screen.
- Double clicks and taps on the cards, held keys, Caps Lock, the number pad and Ctrl. Winding backward, and letting go off the handle.
- Odd and extreme seeds, nine broken or illegal kept games, blocked storage, two tabs finishing together, one game finished in two tabs, and a plain Back in a rival's turn.
- 120,000 rounds through the rules alone, with no panic at a recap and no negative "scared out of".

## 2027-01-09, of commit 833cb45
No new bug. The code hasn't changed since the review above, so its two bugs stand. This one looked where that one didn't.

### For the owner to decide, weightiest first
- **The chance on "Call the bluff" misleads.** README.md calls the estimate a guess, but the button just says "chance". Against Marzipan and Baron Fox:
  - Where it said 10% to 30%, as most offers do, the call would have got through 57% of the time (122,940 offers). So it puts people off calls that usually work.
  - Where it said 80% or more, which is rare, the call would have popped the box all 119 times. To see one, open `/?seed=204`, always arm the late card, and play one note and stop at each turn. In round 3 it says "82% chance", and the call pops on note 6.
  - Those figures are from 60,000 games played that way. 30,000 games of random play gave much the same.
- **In a window 601 to 900 wide and under about 750 high, the offers of a switch and a call are off the screen.** That's half of a laptop's screen. At 683 by 650, open `/?seed=7` and arm 24. Crank shows, but the switch is 85 pixels below the window, though the ticket asks for it "in plain sight". Crank three notes and stop, and "Call the bluff" is down there too. It's the same at 800 by 600, 768 by 720 and 900 by 700. Scrolling reaches them.
- **Just looking at a friend's deal ends your game.** Play some of a game at `/`, open `/?seed=7` in that tab, and go Back without starting it. The game is gone, with no warning. README.md says so, but the page never does. If the game couldn't be saved, leaving for any page and going Back ends it too, though the warning names only a reload.
- **A finished deal doesn't open afresh in its tab.** Finish `/?seed=7`, and enter that address again for a friend to try, even after visiting another page. You get round 6's recap. It takes a new tab, or "Play again" and then the address.
- **One mindless way of playing wins most games against Captain Tin and Dr. Hoot.** Always arm the early card, crank to the note before it, and gasp. With Captain Tin on the left, that won or shared 56% of 5,000 games. The best that I found against Marzipan and Baron Fox won 48%.
- **On a small phone, the lobby opens scrolled to its foot.** At 360 by 640 the title, Mute and "How to play" are above the screen. At 844 by 390 so are the rivals' faces and names.
- Smaller:
  - If you press `?` while holding the handle, winding still plays notes behind the rules, and can pop the box.
  - If the rules are open when the recap arrives, nothing has the focus once they're closed, so Enter doesn't go on.
  - On a Russian keyboard C and G do nothing, and on a French one the card keys need Shift.
  - Crank's name and description for a screen reader leave out its pay and risk. In forced colors, the roll loses its pins, who played what, and your hunch.
  - The very wordiest recaps make the page 5 pixels too tall at 360 by 640, with nothing cut off. I found 7 in 5.4 million rounds.

### What I tried, and found right
The page was the built one, in headless Chromium. Nobody listened to the sound, and no real phone was used.
- **The sound, measured at the output.** Arming, notes, a gasp with a call, the preview and a pop after fast cranking all sound, and none clips. It plays at 8 to 192 kHz, after being suspended, and after Back. Mute lets a ringing sound die away, in about two seconds. A whole game plays with no Web Audio.
- **11,640 random keys, clicks, and jumps Back and Forward** among several visits in one tab, of which 438 came back to a page kept in memory. No move was undone, and each of the 20 finished games counted once. The rare panic above didn't turn up.
- **Layout:** 600 moments around switches, gasps and calls, in rivals' turns too, and 230 wordy recaps, each at 360 by 640 and 844 by 390. All fit but those 7. The first screens at 20 window sizes, reduced motion and a light theme.
- **Hurried and broken-off play:** double taps on "See who won", ten fast taps on Crank, and freezing the tab and turning the phone in a rival's turn.
- **Saved results** that were cut short, of an older shape, or changed while the page was away. Unreadable ones start again from nothing without a word, and a copy of them is kept.
- **The rules alone:** 900,000 games with various rivals and no panic, 72 mindless strategies, and 1.4 million hunches, in which 0% and 100% were never wrong.
