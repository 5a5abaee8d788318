// A player's name plate, with their coins and their stopping habits.
import ../play
import ../rules/habits { Tally }
import ../rules/seats { Seat }

pub view Plate(seat: Seat) {
  live has_lost = play.outcome?.victim == seat
  live pot = play.outcome?.winnings.at(seat) else play.in_view.pots.at(seat)

  <section
    class="plate seat-{seat.name}"
    class.has-crank={play.turn == seat}
    aria-label={play.name_of(seat)}
  >
    <h2>{play.name_of(seat)}</h2>
    <dl class="coins">
      <div>
        <dt>"This round"</dt>
        <dd class="pot" class.lost={@has_lost} key={@pot}>{@pot}</dd>
      </div>
      <div>
        <dt>"Banked"</dt>
        <dd class="score">{play.current.score(seat)}</dd>
      </div>
    </dl>
    <ul
      class="habits"
      aria-label="True warnings"
      data-tip="A gasp or a stop is true if the player’s own trigger was in the next four notes."
    >
      <Record label="Gasps" tally={play.known_habits.at(seat).gasp}/>
      <Record label="Stops" tally={play.known_habits.at(seat).calm}/>
    </ul>
  </section>
}

view Record(label: Str, tally: Tally) {
  <li>
    "{label} "
    <b>
      if tally.stops == 0 { "untested" } else { "{tally.true_warnings}/{tally.stops} true" }
    </b>
  </li>
}
