// A rival at the table, with what they have to say.
import ../play
import ../rules/banter
import ../rules/cast { Toy }
import ../rules/seats { Seat }
import ./plate { Introduction, Plate }
import ./portrait { Portrait }

pub view Rival(seat: Seat, toy: Toy) {
  live mood = banter.mood_of(seat, play.scene)
  live turns_taken = play.scene.board.stops_by(seat).size

  <div class="rival seat-{seat.name}" class.waiting={play.is_in_lobby}>
    <div class="figure">
      if banter.remark(toy, @mood, play.scene.round_number + @turns_taken) is some(remark) {
        <p
          class="remark"
          class.loud={@mood == :gasping}
          class.bold={@mood == :calling}
          key={remark}
        >
          {remark}
        </p>
      }
      <Portrait toy={toy} mood={@mood}/>
    </div>
    if play.is_in_lobby { <Introduction seat={seat} toy={toy}/> } else { <Plate seat={seat}/> }
  </div>
}
