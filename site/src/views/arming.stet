// Choosing your trigger: the three cards, and then the offer of a switch.
import ../play
import ../rules/cards { Stretch }

pub view Cards() {
  <div class="cards">
    for stretch in Stretch.all { <Card stretch={stretch}/> }
  </div>
}

view Card(stretch: Stretch) {
  live note = play.scene.your_cards.at(stretch)
  live reward = reward_for(stretch)

  <button
    class="trigger-card plain"
    aria-label="Arm note {@note}"
    aria-description={@reward}
    // The second half of a double click was meant for the button that was here before.
    on.click={if event.click_count < 2 { play.arm(stretch) }}
  >
    <span>"Note"</span>
    <b>{@note}</b>
    <small>{@reward}</small>
  </button>
}

pub view SwitchOffer() {
  <div class="switches" role="group" aria-label="Switch your card">
    <span>"Switch card to"</span>
    for stretch in play.scene.switches { <SwitchButton stretch={stretch}/> }
  </div>
}

view SwitchButton(stretch: Stretch) {
  live note = play.scene.your_cards.at(stretch)

  <button
    class="felt"
    aria-label="Switch to note {@note}"
    aria-description={reward_for(stretch)}
    aria-keyshortcuts="{Int(stretch) + 1}"
    // The second half of a double click would switch again, to the card that took this one's place.
    on.click={if event.click_count < 2 { play.switch_card(stretch) }}
  >
    {@note}
  </button>
}

fn reward_for(stretch: Stretch) -> Text {
  if stretch.bonus == 0 { "Quick trap, no bonus" } else { "+{stretch.bonus} if you survive" }
}
