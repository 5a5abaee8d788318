// While the tune is being cranked, the focus belongs on Crank, so that Enter and Space play a note.
// No click or tap takes it away, since the second half of a double one can land anywhere. And it's
// brought back whenever the control that you've just used has gone.
//
// A new button usually needs nothing from here. If a click should give it the focus, as with Mute,
// add `on.mousedown={focus.allow(event)}`. If it goes when it's pressed in your turn, add what it
// changes to `return_to_crank`.
import ./dialogs
import ./play

pub const crank_id = "crank"

// This goes round the whole page, and stops a press from moving the focus.
pub view Guard(children: view(), ...main) {
  live is_guarding = play.turn is not none and not dialogs.shows_rules

  <main ... on.mousedown={if @is_guarding { event.prevent_default() }}>
    children()
  </main>
}

// Keeps a press from reaching the guard, so that it moves the focus as it would on any page.
pub fn allow(press: PointerEvent) { press.stop_propagation() }

live your_trigger = play.scene.slots.first_where(slot => slot.mark == :armed(:you))?.note
live has_called = play.scene.board.call is not none

task return_to_crank {
  run while play.is_your_turn
  restart on @your_trigger, @has_called

  Window.focus(crank_id)
}
