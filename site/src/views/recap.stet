// What came to light when the box popped.
import ../play
import ../rules/habits { was_true_warning }
import ../rules/round { Outcome, reward }
import ../rules/seats { Seat }
import ./names { name_of, object_name, possessive }

pub view Recap(outcome: Outcome) {
  <div class="recap">
    <p class="headline" role="status">{headline(outcome)}</p>
    <ul>
      for seat in Seat.all {
        <li class="seat-{seat.name}">
          <b>"{name_of(seat)} armed {outcome.hands.at(seat).trigger()}"</b>
          <span>" {takings(seat, outcome)} "</span>
          <small>{gasps(seat, outcome)}</small>
          if calls(seat, outcome) is some(summary) { " " <small class="calls">{summary}</small> }
        </li>
      }
    </ul>
    if frights() is some(sentence) { <p class="frights">{sentence}</p> }
  </div>
}

fn headline(outcome: Outcome) -> Text {
  own = if outcome.victim == :you { "your own" } else { "their own" }
  whose = if outcome.trapper == outcome.victim { own } else { possessive(outcome.trapper) }
  "Pop! {name_of(outcome.victim)} played note {outcome.board.played}, {whose} trigger."
}

fn takings(seat: Seat, outcome: Outcome) -> Text {
  (pot, bonus) = (outcome.board.pots.at(seat), outcome.hands.at(seat).armed.bonus)
  verb = if seat == outcome.victim { "Lost" } else { "Banked" }
  var parts: List<Text> = ["{verb} {pot}"]
  if bonus > 0 { parts.push("{bonus} bonus") }
  if seat == outcome.victim { return parts.join(" + ") }
  for (is_true, label) in [(false, "for bluffing"), (true, "for being called")] {
    stops = outcome.board.stops_by(seat).filter(stop => was_true_warning(stop, outcome) == is_true)
    coins = stops.sum(stop => reward(stop, outcome.hands, outcome.board))
    if coins > 0 { parts.push("{coins} {label}") }
  }

  parts.join(" + ")
}

fn gasps(seat: Seat, outcome: Outcome) -> Text {
  all = outcome.board.stops_by(seat).filter(stop => stop.manner == :gasp)
  honest = all.count(stop => was_true_warning(stop, outcome))
  var parts = List<Text>()
  if honest > 0 { parts.push(honest.with_noun("true gasp", "true gasps")) }
  if honest < all.size { parts.push((all.size - honest).with_noun("bluff", "bluffs")) }
  if parts.is_empty() { "No gasps" } else { parts.join(", ") }
}

// A player can only call whoever goes before them, so one line tells all of their calls.
fn calls(seat: Seat, outcome: Outcome) -> Text? {
  made = outcome.board.calls().filter(call => call.caller() == seat)
  gasper = object_name((try made.first()).gasp.seat)
  times = match made.size {
    1 => ""
    2 => " twice"
    else => " {made.size} times"
  }

  taken = made.sum(call => call.taken)
  "Called {gasper}{times}, took {if taken == 0 { "nothing" } else { "{taken}" }}"
}

fn frights() -> Text? {
  coins = play.scene.scared_off
  scared = Seat.all.filter(seat => coins.at(seat) > 0).map(seat => {
    "{name_of(seat)} out of {coins.at(seat).with_noun("coin", "coins")}"
  })

  if scared.is_empty() { none } else { "Your gasping scared {scared.join(", and ")}." }
}
