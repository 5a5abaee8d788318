// Crank If You Dare: a bluffing game on a jack-in-the-box.
import widgets/toasts
import widgets/tooltips
import ./dialogs
import ./focus
import ./keys
import ./music/synthesizer { Speaker, Synthesizer }
import ./play
import ./rules/game { Game }
import ./rules/sitting { Sitting }
import ./views/desk { Desk }
import ./views/finale { Finale }
import ./views/help { Help }
import ./views/lobby { Lobby, Marquee }
import ./views/music_box { MusicBox }
import ./views/paper_roll { PaperRoll }
import ./views/plate { Plate }
import ./views/rival { Rival }
import ./views/top_bar { TopBar }

with Speaker = Synthesizer {}

// A plan stops short of its rival's trigger, and playing ahead on a copy of the game would find the
// pop. So the page can only use a plan to act it out, and only make a move for real.
claim never uses Game.rival_plan except [play.take_rivals_turns, Sitting.make]
claim never uses Sitting.make except [play.make, sitting.restore]
claim never uses sitting.restore except [play.resume]

// Putting a new game in its place would get round every rule about the one that's being played.
claim never uses Sitting.new except [play.current, play.resume, sitting.restore]
claim never uses Game.new except [Sitting.new, Sitting.start_over]

view Page() {
  <focus.Guard class="theater dark" on.keydown={keys.press(event)}>
    <TopBar/>
    <div class="stage" class.titled={play.is_in_lobby}>
      if play.is_in_lobby { <Marquee/> }
      <div class="players">
        <Rival seat={:left} toy={play.scene.rivals.left}/>
        <MusicBox/>
        <Rival seat={:right} toy={play.scene.rivals.right}/>
      </div>
    </div>
    if play.is_in_lobby {
      <Lobby/>
    } else {
      <PaperRoll/>
      <div class="front">
        <Plate seat={:you}/>
        <Desk/>
      </div>
    }
    if dialogs.shows_finale { <Finale on.close={dialogs.close_finale()}/> }
    <Help/>
    <toasts.ToastList/>
    <tooltips.Tooltips/>
  </focus.Guard>
}
