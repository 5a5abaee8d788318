import icons { Icon }
import ../audio
import ../dialogs
import ../focus
import ../play
import ../rules/game { round_count }

pub view TopBar() {
  <header>
    if not play.is_in_lobby {
      <h1>"Crank If You Dare"</h1>
      <p class="round">"Round {play.scene.round_number} of {round_count}"</p>
    }
    <button
      class="ghost icon"
      aria-label="Mute"
      aria-pressed={audio.is_muted}
      data-tip="Mute"
      on.mousedown={focus.allow(event)}
      on.click={audio.toggle()}
    >
      <Icon name={if audio.is_muted { icons.volume_x } else { icons.volume_2 }}/>
    </button>
    <button
      class="ghost icon"
      aria-label="How to play"
      data-tip="How to play"
      on.mousedown={focus.allow(event)}
      on.click={dialogs.open_rules()}
    >
      <Icon name={icons.circle_help}/>
    </button>
  </header>
}
