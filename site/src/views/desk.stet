// Where your controls go, and which of them you get as a round goes on.
import icons { Icon }
import ../dialogs
import ../play
import ../preview
import ../rules/round { Outcome }
import ./arming { Cards, SwitchOffer }
import ./call_offer { CallOffer }
import ./credibility { Credibility }
import ./moves { Moves }
import ./prompt { ArmingPrompt, CrankingPrompt }
import ./recap { Recap }

type Phase = arming | cranking | recap(Outcome)

fn current_phase() -> Phase {
  if play.is_arming { return :arming }
  if play.shows_recap and play.scene.outcome is some(outcome) { :recap(outcome) } else { :cranking }
}

pub view Desk() {
  live phase = current_phase()

  <div class="desk">
    match @phase {
      :arming => {
        <ArmingPrompt/>
        <Cards/>
      }
      :cranking => {
        <CrankingPrompt/>
        <Moves/>
      }
      :recap(outcome) => <Recap outcome={outcome}/>
    }
  </div>
  <div class="aside">
    <Credibility/>
    match @phase {
      :arming => <PreviewButton/>
      // The offers go here, so that no press that's meant for Crank or a card lands on one.
      :cranking => {
        if not play.scene.switches.is_empty() { <SwitchOffer/> }
        if play.scene.offer is some(offer) { <CallOffer offer={offer}/> }
      }
      :recap(_) => <OnwardButton/>
    }
  </div>
}

view PreviewButton() {
  <button class="felt" on.click={preview.toggle()}>
    <Icon name={icons.music}/>
    if preview.is_playing { "Hush" } else { "Hear the tune" }
  </button>
}

view OnwardButton() {
  if play.scene.is_over {
    <button class="brass" autofocus on.click={dialogs.open_finale(play.is_leading)}>
      "See who won"
    </button>
  } else {
    <button class="brass" autofocus on.click={play.next_round()}>"Next round"</button>
  }
}
