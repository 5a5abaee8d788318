// Crank If You Dare: a bluffing game on a jack-in-the-box.
import widgets/tooltips
import ./play
import ./rules/game { round_count }
import ./views/desk { Desk }
import ./views/music_box { MusicBox }
import ./views/paper_roll { PaperRoll }
import ./views/plate { Plate }
import ./views/rival { Rival }

view Page() {
  <main class="theater dark">
    <header>
      <h1>"Crank If You Dare"</h1>
      <p class="round">"Round {play.current.round_number()} of {round_count}"</p>
    </header>
    <div class="stage">
      <div class="players">
        <Rival seat={:left} toy={play.current.rivals.left}/>
        <MusicBox/>
        <Rival seat={:right} toy={play.current.rivals.right}/>
      </div>
    </div>
    <PaperRoll/>
    <div class="front">
      <Plate seat={:you}/>
      <Desk/>
    </div>
    <tooltips.Tooltips/>
  </main>
}
