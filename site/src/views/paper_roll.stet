// The tune, laid out like a music box's paper roll.
import icons { Icon }
import ../music/tune { top_step }
import ../play
import ../preview
import ../rules/percent { percent }
import ../rules/roll { Slot }
import ./names { object_name, possessive }

pub view PaperRoll() {
  <section class="roll" aria-label="The tune">
    <header>
      <h2>{play.scene.tune.title}</h2>
      <p class="legend">
        <span><Icon name={icons.zap}/>"Armed"</span>
        <span><Icon name={icons.shield_check}/>"Safe spare"</span>
        <span><i></i>"Your hunch"</span>
      </p>
      <p class="stakes" key={play.scene.board.stakes()}>"Stakes ×{play.scene.board.stakes()}"</p>
    </header>
    <ol>
      for slot in play.scene.slots { <NoteSlot slot={slot}/> }
    </ol>
  </section>
}

view NoteSlot(slot: Slot) {
  live pin = play.scene.tune.pin(slot.note)
  live is_latest = slot.note == play.scene.board.played

  <li
    id="note-{slot.note}"
    class={if slot.player is some(seat) { "slot played seat-{seat.name}" } else { "slot" }}
    class.next={play.turn is not none and slot.note == play.scene.board.played + 1}
    class.ringing={@is_latest or preview.note == slot.note}
    class.popped={@is_latest and play.scene.outcome is not none}
    class.stop={slot.stop is not none}
    class.called={slot.caller is not none}
    aria-label={describe(slot)}
  >
    <span class="staff">
      if slot.risk is some(risk) { <span class="heat" style.opacity={heat(risk)}></span> }
      <span
        class="pin"
        class.short={@pin.eighths == 1}
        style.bottom="{12 + 76 * @pin.step / top_step}%"
      ></span>
      if slot.stop is some(:gasp) { <span class="gasp">"!"</span> }
    </span>
    <span class="place">{slot.note}</span>
    match slot.mark {
      :blank => {}
      :choice => <span class="flag choice seat-you">"?"</span>
      :spare => <span class="flag spare"><Icon name={icons.shield_check}/></span>
      :armed(seat) => <span class="flag armed seat-{seat.name}"><Icon name={icons.zap}/></span>
    }
  </li>
}

// Most risks are small, so the shading saturates well before a certainty.
fn heat(risk: F64) -> F64 { min(1.0, F64(percent(risk)) / 50.0) }

fn describe(slot: Slot) -> Text {
  var parts: List<Text> = ["Note {slot.note}"]
  match slot.mark {
    :blank => {}
    :choice => parts.push("your card")
    :spare => parts.push("your spare card")
    :armed(seat) => parts.push("armed by {object_name(seat)}")
  }

  if slot.caller is some(seat) { parts.push("in {possessive(seat)} call") }
  if slot.player is some(seat) { parts.push("played by {object_name(seat)}") }
  if slot.stop is some(manner) {
    parts.push(if manner == :gasp { "gasp" } else { "stop" })
  }

  if slot.risk is some(risk) { parts.push("{percent(risk)}% risk") }
  parts.join(", ")
}
