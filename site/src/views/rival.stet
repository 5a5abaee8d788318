// A rival at the table, with what they have to say.
import ../play
import ../rules/banter { Mood }
import ../rules/cast { Toy }
import ../rules/seats { Seat }
import ./plate { Introduction, Plate }
import ./portrait { Portrait }

pub view Rival(seat: Seat, toy: Toy) {
  live mood = mood_of(seat)
  live turns_taken = play.in_view.stops.count(stop => stop.seat == seat)

  <div class="rival seat-{seat.name}" class.waiting={play.is_in_lobby}>
    <div class="figure">
      if banter.remark(toy, @mood, play.scene.round_number + @turns_taken) is some(remark) {
        <p class="remark" class.loud={@mood == :gasping} key={remark}>{remark}</p>
      }
      <Portrait toy={toy} mood={@mood}/>
    </div>
    if play.is_in_lobby { <Introduction seat={seat} toy={toy}/> } else { <Plate seat={seat}/> }
  </div>
}

fn mood_of(seat: Seat) -> Mood {
  if not play.scene.has_started { return :watching }
  if play.outcome is some(outcome) { return banter.mood_after(seat, outcome) }
  banter.mood_in_play(seat, play.in_view, play.known_habits)
}
