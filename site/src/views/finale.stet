// The end of a game: who won, and the score sheet.
import fields
import icons { Icon }
import extra/data_table
import widgets/dialog
import ../career
import ../play
import ../rules/scene { Scene }
import ../rules/seats { Seat, per_seat }
import ./names { name_of }
import ./portrait { Portrait }

data Line { round: Text, you: Text, left: Text, right: Text }
Line is fields.Fields

pub view Finale(on.close) {
  live leaders = play.scene.leaders

  <dialog.Dialog class="finale" aria-label="Final scores" on.close={on.close()}>
    <div class="winners">
      for seat in @leaders {
        <div class="seat-{seat.name}">
          if play.scene.rivals.at(seat) is some(toy) {
            <Portrait toy={toy} mood={:gloating}/>
          } else {
            <Icon name={icons.trophy}/>
          }
        </div>
      }
    </div>
    // If Play again had the focus, one press too many would throw the score sheet away unseen.
    <h2 tabindex="-1" autofocus>{verdict(@leaders.map(seat => name_of(seat)))}</h2>
    <ScoreSheet/>
    if play.is_practice { <p>"Practice deal: not counted in your results."</p> }
    <p>{career.summary else ""}</p>
    <div class="again">
      <button class="brass" on.click={play.start_over(in_lobby: false)}>"Play again"</button>
      <button class="felt" on.click={play.start_over(in_lobby: true)}>"Change rivals"</button>
    </div>
  </dialog.Dialog>
}

fn verdict(names: [Text]) -> Text {
  match names {
    ["You"] => "You win!"
    [winner] => "{winner} wins"
    [one, other] => "{one} and {other} share the win"
    else => "A three-way tie!"
  }
}

view ScoreSheet() {
  live columns = [data_table.column("round", "Round", sortable: false, width: 48)] + Seat.all.map(
    seat => data_table.column(seat.name, name_of(seat), sortable: false, width: 64, numeric: true)
  )
  live sheet = data_table.table(lines(play.scene), line => line.round, @columns, is_paged: false)

  <data_table.Table table={@sheet} label="Coins by round" cards={false}/>
}

fn lines(scene: Scene) -> List<Line> {
  var all = List<Line>()
  for i, outcome in scene.outcomes {
    all.push(line("{i + 1}", seat => if seat == outcome.victim {
      "Pop!"
    } else {
      "{outcome.winnings.at(seat)}"
    }))
  }

  all + [line("Total", seat => "{scene.scores.at(seat)}")]
}

fn line(round: Str, cell: fn(Seat) -> Text) -> Line {
  Line { round, you: cell(:you), left: cell(:left), right: cell(:right) }
}
