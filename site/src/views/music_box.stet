// The jack-in-the-box. How it trembles depends only on what everyone can see, so it's no tell.
import ../play
import ../rules/cards { safe_notes }
import ./crank { Crank }
import ./jack { Confetti, Jack }

pub view MusicBox() {
  live played = play.scene.board.played
  live is_open = play.scene.outcome is not none

  // The lid creeps up as the tune goes on.
  live lift = if @played < safe_notes { 0 } else { min(@played + 4, 24) }

  <div class="music-box" class.open={@is_open}>
    <svg
      viewBox="0 0 360 440"
      role="img"
      aria-label={if @is_open { "Jack has sprung from the box" } else { "The box is shut" }}
    >
      <ellipse cx="180" cy="428" rx="150" ry="12" fill="#0007"/>
      if @is_open {
        <Confetti/>
        <Jack/>
      } else {
        <FloatingNotes played={@played}/>
        if @lift > 0 { <Lurker lift={@lift}/> }
      }
      <g class="lid" style.translate="0 {-@lift}px"><Lid key={@played}/></g>
      <Front/>
    </svg>
    <Crank/>
  </div>
}

// Each note is drawn once, and drifts off by itself.
view FloatingNotes(played: Int) {
  for note in max(1, played - 3)..=played {
    <g transform="translate({95 + note * 67 % 170} 190) rotate({note * 23 % 40 - 20})">
      <path
        class="floating"
        d="M0 0a9 7 -20 1 1 -3 -7V-38q2 10 12 13q7 5 2 15q1 -10 -11 -12Z"
        fill="var(--gold)"
      />
    </g>
  }
}

view Lurker(lift: Int) {
  <rect x="78" y={232 - lift} width="204" height={lift + 8} fill="#0b040f"/>
  <g class="eyes" transform="translate(180 {236 - lift / 2})">
    for x in [-20, 20] {
      <ellipse cx={x} rx="10" ry="5.5" fill="#fff6d6"/>
      <circle class="pupil" cx={x} r="3.6" fill="#0b040f"/>
    }
  </g>
}

view Lid() {
  <g class="rattle">
    <circle cx="180" cy="205" r="10" fill="var(--gold)"/>
    <path d="M84 208H276L298 220H62Z" fill="#e2505a"/>
    <rect x="60" y="218" width="240" height="18" rx="4" fill="var(--crimson)"/>
    <path d="M70 227H290" class="studs"/>
  </g>
}

view Front() {
  <defs>
    <pattern id="harlequin" x="70" y="236" width="36.7" height="62" patternUnits="userSpaceOnUse">
      <rect width="37" height="62" fill="#17706f"/>
      <path d="M18.3 0L36.7 31L18.3 62L0 31Z" fill="#22908a"/>
    </pattern>
  </defs>
  <rect x="84" y="416" width="30" height="14" rx="6" fill="#b9852a"/>
  <rect x="246" y="416" width="30" height="14" rx="6" fill="#b9852a"/>
  <rect x="68" y="235" width="224" height="186" rx="6" fill="var(--crimson)"/>
  <rect x="68" y="235" width="224" height="5" fill="#0004"/>
  <rect x="80" y="247" width="200" height="162" rx="4" fill="url(#harlequin)" class="panel"/>
  <path d="M80 247h26a26 26 0 0 1 -26 26ZM280 247v26a26 26 0 0 1 -26 -26Z" fill="var(--gold)"/>
  <path d="M80 409v-26a26 26 0 0 1 26 26ZM280 409h-26a26 26 0 0 1 26 -26Z" fill="var(--gold)"/>
}
