// A player's name plate, with their coins and their stopping habits.
import icons { Icon }
import ../play
import ../rules/cast { Toy }
import ../rules/habits { Tally }
import ../rules/seats { Seat }
import ./names { name_of }

pub view Plate(seat: Seat) {
  live has_lost = play.scene.outcome?.victim == seat
  live pot = play.scene.outcome?.winnings.at(seat) else play.scene.board.pots.at(seat)

  <section
    class="plate seat-{seat.name}"
    class.has-crank={play.turn == seat}
    aria-label={name_of(seat)}
  >
    <h2>{name_of(seat)}</h2>
    <dl class="coins">
      <div>
        <dt>"This round"</dt>
        <dd class="pot" class.lost={@has_lost} key={@pot}>{@pot}</dd>
      </div>
      <div>
        <dt>"Banked"</dt>
        <dd class="score">{play.scene.scores.at(seat)}</dd>
      </div>
    </dl>
    <ul
      class="habits"
      aria-label="True warnings"
      data-tip="A gasp or a stop is true if the player’s own trigger was in the next four notes."
    >
      <Record label="Gasps" tally={play.scene.habits.at(seat).gasp}/>
      <Record label="Stops" tally={play.scene.habits.at(seat).calm}/>
    </ul>
  </section>
}

view Record(label: Str, tally: Tally) {
  <li>
    "{label} "
    <b>
      if tally.stops == 0 { "untested" } else { "{tally.true_warnings}/{tally.stops} true" }
    </b>
  </li>
}

// This takes the plate's place until the game starts.
pub view Introduction(seat: Seat, toy: Toy) {
  <section class="plate introduction" aria-label="Your {seat.name} rival">
    <h2>{toy.title}</h2>
    <p>{toy.reputation}</p>
    <button class="ghost small" aria-label="Swap {toy.title}" on.click={play.swap_rival(seat)}>
      <Icon name={icons.refresh_cw}/>
      "Swap rival"
    </button>
  </section>
}
