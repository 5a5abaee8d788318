// The crank on the front of the box. Half a turn plays a note.
import ../play

pub view Crank() {
  <svg class="handle" viewBox="-100 -100 200 200" aria-hidden="true">
    <circle r="66" fill="var(--cream)" stroke="var(--gold)" stroke-width="6"/>
    <circle class="rays" r="31.5"/>
    <g class="arm" style.rotate="{play.in_view.played * 180}deg">
      <path d="M0 -13L62 -8V8L0 13Z" fill="var(--gold)" stroke="#7a4f0a" stroke-width="2.5"/>
      <circle r="17" fill="var(--gold)" stroke="#7a4f0a" stroke-width="2.5"/>
      <path d="M-8 0H8" stroke="#7a4f0a" stroke-width="3.5" stroke-linecap="round"/>
      <circle class="knob seat-{play.in_view.turn.name}" cx="62" r="18"/>
      <circle cx="62" r="7" fill="#fff7"/>
    </g>
  </svg>
}
