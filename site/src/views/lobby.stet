// What you see before a game: the title over the stage, and the rules under it.
import icons { Icon }
import ../career
import ../play

pub view Marquee() {
  <hgroup class="marquee">
    <h1>"Crank " <small>"if you"</small> " Dare"</h1>
    <p>"Rig one note. Fool them all."</p>
  </hgroup>
}

pub view Lobby() {
  <section class="lobby" aria-label="How it works">
    <ol>
      <Step icon={icons.zap} title="Rig a note">
        "Everyone secretly arms one note of the tune. Whoever plays an armed note pops the box, and loses the round’s coins."
      </Step>
      <Step icon={icons.rotate_cw} title="Crank for coins">
        "Take turns playing as many notes as you dare, and always at least one. Each extra note pays more than the last."
      </Step>
      <Step icon={icons.drama} title="Bluff as you stop">
        "Stopping short hints that your trigger is near. Gasp as you stop, true or not, and they may be too scared to earn."
      </Step>
      <Step icon={icons.megaphone} title="Call a bluff">
        "Doubt a gasp? Call it, and you must play the next four notes. Get through, and you take the gasper’s coins for the round."
      </Step>
    </ol>
    <button class="brass" autofocus on.click={play.begin()}>"Start the game"</button>
    if career.summary is some(summary) { <p class="career">{summary}</p> }
  </section>
}

view Step(icon: icons.Drawing, title: Str, children: view()) {
  <li>
    <h2><Icon name={icon}/>{title}</h2>
    <p>children()</p>
  </li>
}
