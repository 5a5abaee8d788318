// Your controls, which change as a round goes on.
import icons { Icon }
import ../focus
import ../play
import ../preview
import ../rules/board { Call, bounty }
import ../rules/cards { Stretch }
import ../rules/roll { percent }
import ./credibility { Credibility }
import ./recap { Recap }

pub view Desk() {
  <div class="desk">
    if play.is_arming {
      <Arming/>
    } else if play.shows_recap and play.outcome is some(outcome) {
      <Recap outcome={outcome}/>
    } else {
      <Cranking/>
    }
  </div>
  <div class="aside">
    <Credibility/>
    <SideButton/>
  </div>
}

view SideButton() {
  if play.is_arming {
    <button class="felt" on.click={preview.toggle()}>
      <Icon name={icons.music}/>
      if preview.is_playing { "Hush" } else { "Hear the tune" }
    </button>
  } else if play.shows_recap and play.scene.is_over {
    <button class="brass" autofocus on.click={play.open_finale()}>"See who won"</button>
  } else if play.shows_recap {
    <button class="brass" autofocus on.click={play.next_round()}>"Next round"</button>
  } else if not play.scene.switches.is_empty() {
    <Switches/>
  } else if play.scene.offer is some(:call(prize, hunch)) {
    <CallButton prize={prize} hunch={hunch}/>
  } else if play.scene.offer is some(:ruled_out) {
    <p class="no-call" role="status">"Your own trigger rules out a call."</p>
  }
}

// This keeps well away from Crank and the cards, so that no press meant for them lands here.
view Switches() {
  <div class="switches" role="group" aria-label="Switch your card">
    <span>"Switch card to"</span>
    for stretch in play.scene.switches { <SwitchButton stretch={stretch}/> }
  </div>
}

view SwitchButton(stretch: Stretch) {
  live note = play.scene.your_cards.at(stretch)

  <button
    class="felt"
    aria-label="Switch to note {@note}"
    aria-description={reward_for(stretch)}
    aria-keyshortcuts="{Int(stretch) + 1}"
    // The second half of a double click would switch again, to the card that took this one's place.
    on.click={if event.click_count < 2 { play.switch_card(stretch) }}
  >
    {@note}
  </button>
}

// A call can't be taken back, so this keeps well away from Crank.
view CallButton(prize: Int, hunch: F64) {
  live terms = "Take {prize} coins · hunch: {percent(hunch)}%"

  <button
    class="felt call"
    aria-label="Call the bluff"
    aria-description={@terms}
    aria-keyshortcuts="b"
    on.click={play.call()}
  >
    "Call the bluff"
    <small>{@terms}</small>
  </button>
}

view Arming() {
  live first = play.in_view.turn
  live order = if @first == :you { "You go first." } else { "{play.name_of(@first)} goes first." }

  <p class="prompt" role="status">
    <strong>"Secretly arm one note."</strong>
    " Whoever plays it pops the box, even you. {@order}"
  </p>
  <div class="cards">
    for stretch in Stretch.all { <Card stretch={stretch}/> }
  </div>
}

fn reward_for(stretch: Stretch) -> Text {
  if stretch.bonus == 0 { "Quick trap, no bonus" } else { "+{stretch.bonus} if you survive" }
}

view Card(stretch: Stretch) {
  live note = play.scene.your_cards.at(stretch)
  live reward = reward_for(stretch)

  <button
    class="trigger-card plain"
    aria-label="Arm note {@note}"
    aria-description={@reward}
    // The second half of a double click was meant for the button that was here before.
    on.click={if event.click_count < 2 { play.arm(stretch) }}
  >
    <span>"Note"</span>
    <b>{@note}</b>
    <small>{@reward}</small>
  </button>
}

view Cranking() {
  live board = play.in_view
  live may_stop = play.is_your_turn and @board.can_stop()

  <p class="prompt" class.dire={is_own_trigger_next()} role="status">{prompt()}</p>
  <div class="moves">
    <button
      id={focus.crank_id}
      class="brass"
      class.dire={is_own_trigger_next()}
      aria-label="Crank"
      aria-keyshortcuts="c"
      disabled={not play.is_your_turn}
      on.mousedown={focus.allow(event)}
      on.click={play.crank()}
    >
      "Crank"
      <small>
        if play.is_your_turn { {offer()} } else { "Wait your turn" }
      </small>
    </button>
    <button
      class="felt"
      aria-label="Stop"
      aria-keyshortcuts="s"
      disabled={not @may_stop}
      on.click={play.stop(:calm)}
    >
      "Stop"
      <small>"Keep a straight face"</small>
    </button>
    <button
      class="felt"
      aria-label="Gasp"
      aria-keyshortcuts="g"
      disabled={not @may_stop}
      on.click={play.stop(:gasp)}
    >
      "Gasp!"
      <small>"Stop, and scare them"</small>
    </button>
  </div>
}

fn offer() -> Text {
  next = play.slots[play.in_view.played]
  risk = next.risk else panic("the next note always has a risk")
  "Note {next.note} pays {play.in_view.pay(1)} · {percent(risk)}% risk"
}

fn is_own_trigger_next() -> Bool {
  play.is_your_turn and play.slots[play.in_view.played].mark == :armed(:you)
}

fn prompt() -> Text {
  board = play.in_view
  if play.outcome is not none { return "Pop!" }
  if board.call is some(call) { return call_so_far(call) }
  if not play.is_your_turn { return "{play.name_of(board.turn)} has the crank." }
  match (is_own_trigger_next(), board.can_stop()) {
    (true, true) => "Your own trigger is next. Stop now!"
    (true, false) => "Your own trigger is next, and you have to play it."
    (false, true) => "One more? Each extra note pays more."
    (false, false) if play.scene.offer is some(:call(_, _)) =>
      "{last_turn()}Your turn: crank, or call the bluff."
    (false, false) => "{last_turn()}Your turn: play at least one note."
  }
}

fn call_so_far(call: Call) -> Text {
  (caller, whose) = (play.name_of(call.caller()), play.possessive(call.gasp.seat))
  if not call.is_won() {
    left = play.in_view.notes_owed().with_noun("note", "notes")
    return "{caller} called {whose} bluff! {left} to go."
  }

  taking = "{caller} took {call.taken} coins: {whose} {call.taken - bounty}, and {bounty} more."
  if is_own_trigger_next() { "{taking} Your own trigger is next. Stop now!" } else { taking }
}

fn last_turn() -> Text {
  stop = play.in_view.stops.last() else return ""
  ending = if stop.manner == :gasp { "gasped" } else { "stopped" }
  "{play.name_of(stop.seat)} {ending} after {stop.notes.with_noun("note", "notes")}. "
}
