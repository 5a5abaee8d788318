// What you can do about the gasp that has just been made.
import ../play
import ../rules/percent { percent }
import ../rules/scene { Offer }

pub view CallOffer(offer: Offer) {
  match offer {
    :call(prize, hunch) => <CallButton prize={prize} hunch={hunch}/>
    :ruled_out => <p class="no-call" role="status">"Your own trigger rules out a call."</p>
  }
}

view CallButton(prize: Int, hunch: F64) {
  live terms = "Take {prize} coins · hunch: {percent(hunch)}%"

  <button
    class="felt move call"
    aria-label="Call the bluff"
    aria-description={@terms}
    aria-keyshortcuts="b"
    on.click={play.call()}
  >
    "Call the bluff"
    <small>{@terms}</small>
  </button>
}
