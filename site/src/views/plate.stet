// A player's name plate, with their coins.
import ../play
import ../rules/seats { Seat }

pub view Plate(seat: Seat) {
  live has_lost = play.outcome?.victim == seat
  live pot = play.outcome?.winnings.at(seat) else play.in_view.pots.at(seat)

  <section
    class="plate seat-{seat.name}"
    class.has-crank={play.turn == seat}
    aria-label={play.name_of(seat)}
  >
    <h2>{play.name_of(seat)}</h2>
    <dl class="coins">
      <div>
        <dt>"This round"</dt>
        <dd class="pot" class.lost={@has_lost} key={@pot}>{@pot}</dd>
      </div>
      <div>
        <dt>"Banked"</dt>
        <dd class="score">{play.current.score(seat)}</dd>
      </div>
    </dl>
  </section>
}
