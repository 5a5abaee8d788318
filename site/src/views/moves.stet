// The three moves of your turn: Crank, Stop and Gasp.
import ../focus
import ../play
import ../rules/percent { percent }

pub view Moves() {
  live may_stop = play.is_your_turn and play.scene.board.can_stop()

  <div class="moves">
    <button
      id={focus.crank_id}
      class="brass move"
      class.dire={play.is_own_trigger_next}
      aria-label="Crank"
      aria-keyshortcuts="c"
      disabled={not play.is_your_turn}
      on.mousedown={focus.allow(event)}
      on.click={play.crank()}
    >
      "Crank"
      <small>
        if play.is_your_turn { {next_note_terms()} } else { "Wait your turn" }
      </small>
    </button>
    <button
      class="felt move"
      aria-label="Stop"
      aria-keyshortcuts="s"
      disabled={not @may_stop}
      on.click={play.stop(:calm)}
    >
      "Stop"
      <small>"Keep a straight face"</small>
    </button>
    <button
      class="felt move"
      aria-label="Gasp"
      aria-keyshortcuts="g"
      disabled={not @may_stop}
      on.click={play.stop(:gasp)}
    >
      "Gasp!"
      <small>"Stop, and scare them"</small>
    </button>
  </div>
}

fn next_note_terms() -> Text {
  next = play.scene.slots[play.scene.board.played]
  risk = next.risk else panic("the next note always has a risk")
  "Note {next.note} pays {play.scene.board.pay(1)} · {percent(risk)}% risk"
}
