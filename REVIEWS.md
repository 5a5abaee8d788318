# Reviews

## 2027-01-09, of commit 8a8d24d
Two bugs, both rare. Neither loses a kept game or miscounts a coin.

### Bugs, worst first
**1. Going Back to the game can panic, and leave the rivals stuck.** It needs a browser that keeps pages in memory for Back, as Chromium does.
- *Input,* all in one tab:
  1. Open `/?seed=3`, start, arm 25, crank three notes and stop.
  2. Once Baron Fox has played note 9, and before he stops, go to some other page.
  3. Enter `/?seed=3` again, without using Back. The game resumes. Crank until you pop the box, on 17.
  4. Press "Next round", arm 10, and open the rules before Marzipan's first note.
  5. Press Back twice, which returns to the first visit.
- *Right answer:* round 2 as it stood, with Marzipan starting to play about a second later. README.md says that the game comes back as it stood, and that the rivals wait only while the rules are open.
- *What it did:* it showed round 2, and then "Something went wrong.", with an uncaught exception. After 30 seconds it still said "Marzipan has the crank.", with no note played, and C, S and G did nothing. A reload gets her going, and so does opening and closing the rules.
- It happened in all three tries, one of them with the same deal as an ordinary game at `/`. It also happened without the rules, by going Back within a second of arming. It didn't when Marzipan had already played a note of round 2, or when step 2 was in her turn.

**2. A long whole number as the seed silently gives a random deal, which counts in your results.**
- *Input:* open `/?seed=12345678901234567890` twice, and finish each game.
- *Right answer:* the same tunes and cards both times, as practice, or else a word that the seed can't be used. README.md says that such an address always opens the same deal and changes no results, and that only "a seed that isn't a whole number is ignored".
- *What it did:* the first cards were 14, 15 and 26, and then 6, 15 and 28, with different tunes. Neither score sheet said that it was practice, and the results went from none to "0 of 2 games". 9223372036854775807 works as a seed, and 9223372036854775808 is the first that doesn't.

### For the owner to decide
- **In rounds 2, 3, 5 and 6, you have just 1.1 seconds to switch cards.** The ticket asks for until your own first crank, and README.md's question explains why it's less. In round 2 of `/?seed=3`, I armed 10, and the offer went after 1,102 ms. Key 3 then did nothing, and the page didn't say why. That's hardly time to notice a slip of the thumb, so the ticket's complaint stands in four rounds of six.
- **A result that couldn't be saved is lost for good.** With storage full at the last pop, the page does warn, though the score sheet counts the game. After I made room and reloaded, the finished game came back, but it wasn't in the results.
- **A quick second click on the offer is ignored.** Arm 12 in `/?seed=3`, click 19, and click the 12 that takes its place 0.4 seconds later. 19 stays armed. That's the price of "a double click switches once".
- **A double click on the late card takes the focus off Crank,** by mouse or touch, so Enter and Space don't crank. C still does.
- **M doesn't mute while the score sheet is open,** and `?` does nothing there. README.md names no such exception.

### What I tried, and found right
All of it was on the built page in headless Chromium, apart from the last line. Nobody listened to the sound, and no real phone was used.
- 300 whole games of random play, with various rivals, switches, calls, reloads and the rules opened, at 1280 by 800, 360 by 640 and 844 by 390. The pops, coins, records, hunches, offers of a call and the recap's sums all matched a separate model of the rules. No round scrolled at your turn, the deal or the recap, and no switch moved Crank.
- 12 games played twice, once plainly and once with switches, reloads and the rules opened throughout. Each pair had the same calls, notes and stops, and the same last screen.
- Double clicks and taps on the cards, held keys, Caps Lock, the number pad and Ctrl. Winding backward, and letting go off the handle.
- Odd and extreme seeds, nine broken or illegal kept games, blocked storage, two tabs finishing together, one game finished in two tabs, and a plain Back in a rival's turn.
- 120,000 rounds through the rules alone, with no panic at a recap and no negative "scared out of".
