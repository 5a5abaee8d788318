// How far the rivals would trust your next gasp.
import ../play
import ../rules/danger { honesty, is_believed }
import ../rules/percent { percent }

pub view Credibility() {
  live habit = play.scene.habits.you
  live belief = percent(honesty(@habit, :gasp))

  <section class="credibility" aria-label="Your credibility">
    <p>"Belief in your gasps " <b>"{@belief}%"</b></p>
    <div class="gauge"><div style.width="{@belief}%"></div></div>
    <small>
      if is_believed(@habit) { "A gasp will rattle them." } else { "You’ve cried wolf too often." }
    </small>
  </section>
}
