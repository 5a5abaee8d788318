// The rules in full.
import widgets/dialog
import widgets/shortcuts
import ../dialogs
import ../keys
import ../play
import ../rules/board { bounty }
import ../rules/cards { Stretch, safe_notes }
import ../rules/game { round_count }
import ../rules/round { called_truth_reward, uncalled_bluff_reward }

pub view Help() {
  if dialogs.shows_rules {
    // A key that's pressed in a dialog doesn't reach the page's own handler.
    <dialog.Dialog
      class="help"
      aria-label="How to play"
      on.close={dialogs.close_rules()}
      on.keydown={keys.press(event)}
    >
      <header>
        <h2>"How to play"</h2>
        <button class="felt" on.click={dialogs.close_rules()}>"Close"</button>
      </header>
      <p>"Bank the most coins in {round_count} rounds. The box composes a new tune for each."</p>
      <h3>"Arm a note"</h3>
      <p>
        "Everyone is dealt three notes, and secretly arms one. No note is dealt twice, so your two "
        "spares, marked with shields, are safe, and so are the first {safe_notes} notes. The middle card pays "
        "{Stretch.middle.bonus} coins if you survive the round, and the late card {Stretch.late.bonus}."
      </p>
      <h3>"Change your card"</h3>
      <p>
        "Armed the wrong card? Switch to either spare, as often as you like and at no cost, until the "
        "tune’s first note is played. Your rivals learn nothing of it. If one of them goes first, be "
        "quick: once the tune has started, no trigger can move."
      </p>
      <h3>"Crank"</h3>
      <p>
        "Press Crank, or wind the handle clockwise. You must play at least one note. A turn’s notes "
        "pay 1, 2, 3 and so on, times the stakes, which rise by one after every three turns."
      </p>
      <h3>"Pop"</h3>
      <p>
        "The earliest armed note pops the box. Whoever played it loses all that they earned this "
        "round, even if the trigger was their own. The other two bank theirs."
      </p>
      <h3>"Bluff"</h3>
      <p>
        "A stop hints that your trigger is in the next four notes, and a gasp shouts it. Your rivals "
        "can’t see your cards, but they count how often your warnings were true, and so can you. "
        "The red on the roll is your hunch: the same estimate that they make, from your own cards."
      </p>
      <h3>"Call"</h3>
      <p>
        "Straight after a gasp, before their first note, the next player may call it, unless their own "
        "trigger is in the next four notes. The caller must play all four, at the usual pay, before "
        "they can stop or gasp. If the box stays shut, they take all of the gasper’s coins for this "
        "round, and {bounty} more, which a later pop can still cost them. If it pops, they take nothing. "
        "The figure on “Call the bluff” is your hunch of getting through the four notes. It knows the "
        "gasper’s record but not their character, so it can be far out either way."
      </p>
      <h3>"Every gasp is a wager"</h3>
      <p>
        "If you survive the round, you bank {called_truth_reward} more if a true gasp of yours was called, and "
        "{uncalled_bluff_reward} for each false one that wasn’t. The stakes multiply neither these nor what a call takes."
      </p>
      <h3>"Keys"</h3>
      <shortcuts.Sheet commands={keys.commands}/>
    </dialog.Dialog>
  }
}
