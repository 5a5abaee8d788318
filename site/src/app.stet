// Crank If You Dare: a bluffing game on a jack-in-the-box.
import widgets/tooltips
import ./keys
import ./music/synthesizer { Speaker, Synthesizer }
import ./play
import ./views/desk { Desk }
import ./views/finale { Finale }
import ./views/help { Help }
import ./views/lobby { Lobby, Marquee }
import ./views/music_box { MusicBox }
import ./views/paper_roll { PaperRoll }
import ./views/plate { Plate }
import ./views/rival { Rival }
import ./views/top_bar { TopBar }

with Speaker = Synthesizer {}

view Page() {
  <main class="theater dark" on.keydown={keys.press(event)}>
    <TopBar/>
    <div class="stage" class.titled={play.is_in_lobby}>
      if play.is_in_lobby { <Marquee/> }
      <div class="players">
        <Rival seat={:left} toy={play.current.rivals.left}/>
        <MusicBox/>
        <Rival seat={:right} toy={play.current.rivals.right}/>
      </div>
    </div>
    if play.is_in_lobby {
      <Lobby/>
    } else {
      <PaperRoll/>
      <div class="front">
        <Plate seat={:you}/>
        <Desk/>
      </div>
    }
    if play.shows_finale { <Finale on.close={play.close_finale()}/> }
    <Help/>
    <tooltips.Tooltips/>
  </main>
}
