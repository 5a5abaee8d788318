// The crank on the front of the box, which you can wind by hand.
import ../play
import ../rules/winding { Winding, degrees_per_note }

data Grip { pointer: Int, winding: Winding }

var grip: Grip? = none

// A grip ends with your turn, so that a hand left on the crank can't play into the next one.
task let_go_after_turn {
  run while not play.is_your_turn

  @grip = none
}

// Back can show a page that was left with the crank in hand, and never heard it being let go.
task let_go_on_return {
  loop {
    await Window.wait_for(["pageshow"])
    @grip = none
  }
}

// The drawing is 200 units across, with the hub in the middle.
fn from_hub(event: PointerEvent) -> (F64, F64) {
  (event.x * 200.0 / event.width - 100.0, event.y * 200.0 / event.height - 100.0)
}

fn grab(event: PointerEvent) {
  if not play.is_your_turn or event.button != 0 { return }
  (x, y) = from_hub(event)
  @grip = Grip { pointer: event.id, winding: Winding(x, y) }
}

fn wind(event: PointerEvent) {
  (x, y) = from_hub(event)
  if edit @grip is some(held) and held.pointer == event.id and held.winding.move_to(x, y) {
    play.crank()
  }
}

fn let_go(event: PointerEvent) {
  if @grip?.pointer == event.id { @grip = none }
}

pub view Crank() {
  live angle = F64(play.scene.board.played) * degrees_per_note + (@grip?.winding.degrees else 0.0)

  <svg
    class="handle"
    class.yours={play.is_your_turn}
    class.held={@grip is not none}
    viewBox="-100 -100 200 200"
    aria-hidden="true"
    on.pointerdown={grab(event)}
    on.pointermove={wind(event)}
    on.pointerup={let_go(event)}
    on.pointercancel={let_go(event)}
  >
    <circle r="66" fill="var(--cream)" stroke="var(--gold)" stroke-width="6"/>
    <circle class="rays" r="31.5"/>
    <g class="arm" style.rotate="{@angle}deg">
      <path d="M0 -13L62 -8V8L0 13Z" fill="var(--gold)" stroke="#7a4f0a" stroke-width="2.5"/>
      <path class="nudge" d="M53 32A62 62 0 0 1 6 62m11 -11l-11 11l12 9"/>
      <circle r="17" fill="var(--gold)" stroke="#7a4f0a" stroke-width="2.5"/>
      <path d="M-8 0H8" stroke="#7a4f0a" stroke-width="3.5" stroke-linecap="round"/>
      <circle class="knob seat-{play.scene.board.turn.name}" cx="62" r="18"/>
      <circle cx="62" r="7" fill="#fff7"/>
    </g>
  </svg>
}
