// The line above your controls, which says what has just happened and what to do.
import ../play
import ../rules/board { Call, bounty }
import ./names { name_of, possessive }

pub view ArmingPrompt() {
  live first = play.scene.board.turn
  live order = if @first == :you { "You go first." } else { "{name_of(@first)} goes first." }

  <p class="prompt" role="status">
    <strong>"Secretly arm one note."</strong>
    " Whoever plays it pops the box, even you. {@order}"
  </p>
}

pub view CrankingPrompt() {
  <p class="prompt" class.dire={play.is_own_trigger_next} role="status">{wording()}</p>
}

fn wording() -> Text {
  board = play.scene.board
  if play.scene.outcome is not none { return "Pop!" }
  if board.call is some(call) { return call_so_far(call) }
  if not play.is_your_turn { return "{name_of(board.turn)} has the crank." }
  match (play.is_own_trigger_next, board.can_stop()) {
    (true, true) => "Your own trigger is next. Stop now!"
    (true, false) => "Your own trigger is next, and you have to play it."
    (false, true) => "One more? Each extra note pays more."
    (false, false) if play.scene.offer is some(:call(_, _)) =>
      "{last_turn()}Your turn: crank, or call the bluff."
    (false, false) => "{last_turn()}Your turn: play at least one note."
  }
}

fn call_so_far(call: Call) -> Text {
  (caller, whose) = (name_of(call.caller()), possessive(call.gasp.seat))
  if not call.is_won() {
    left = play.scene.board.notes_owed().with_noun("note", "notes")
    return "{caller} called {whose} bluff! {left} to go."
  }

  taking = "{caller} took {call.taken} coins: {whose} {call.taken - bounty}, and {bounty} more."
  if play.is_own_trigger_next { "{taking} Your own trigger is next. Stop now!" } else { taking }
}

fn last_turn() -> Text {
  stop = play.scene.board.stops.last() else return ""
  ending = if stop.manner == :gasp { "gasped" } else { "stopped" }
  "{name_of(stop.seat)} {ending} after {stop.notes.with_noun("note", "notes")}. "
}
