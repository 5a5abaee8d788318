// Jack himself, and his confetti. They're drawn in the music box's coordinates.
const confetti_colors: List<Literal> = ["#f4c453", "#5fd4e8", "#dba6ff", "#bfe06a", "#fbf0d9"]

pub view Jack() {
  <g class="jack">
    <g class="sway">
      <path class="spring" d="M180 250l-30 -12l60 -12l-60 -12l60 -12l-60 -12l60 -12l-30 -10"/>
      <g transform="translate(180 112)">
        <Arm/>
        <g transform="scale(-1 1)"><Arm/></g>
        <path
          d="M-40 36l-24 22l25 0l-3 22l23 -12l19 19l19 -19l23 12l-3 -22l25 0l-24 -22Z"
          fill="var(--gold)"
        />
        <Head/>
      </g>
    </g>
  </g>
}

view Arm() {
  <g class="arm">
    <path d="M30 56Q74 66 92 30" fill="none" stroke="#22908a" stroke-width="15"/>
    <path class="fingers" d="M94 24l-12 -14M94 24l-1 -21M94 24l11 -18M94 24l18 -7"/>
    <circle cx="94" cy="25" r="12" fill="var(--cream)"/>
  </g>
}

view Head() {
  <path d="M-20 -30Q-14 -84 16 -94Q10 -64 22 -30Z" fill="var(--gold)"/>
  <path d="M-44 -14Q-56 -48 -86 -34Q-62 -92 2 -40Z" fill="var(--crimson)"/>
  <path d="M44 -14Q56 -48 86 -34Q62 -92 -2 -40Z" fill="#22908a"/>
  <circle cx="-87" cy="-29" r="8" fill="var(--gold)"/>
  <circle cx="87" cy="-29" r="8" fill="var(--gold)"/>
  <circle cx="19" cy="-95" r="8" fill="var(--crimson)"/>
  <ellipse cy="4" rx="48" ry="47" fill="#fff6e6"/>
  <path d="M-46 -16Q0 -44 46 -16Q44 -36 28 -42Q0 -52 -28 -42Q-44 -36 -46 -16Z" fill="#4b2a5f"/>
  for x in [-19, 19] {
    <path d="M{x} -26l8 19l-8 19l-8 -19Z" fill="#7f8cf0"/>
    <circle cx={x} cy="-7" r="9" fill="white" stroke="var(--ink)" stroke-width="2"/>
    <circle cx={x} cy="-7" r="3.6" fill="var(--ink)"/>
    <circle cx={x * 35 / 19} cy="12" r="8" fill="#ff9fa8"/>
  }
  <path d="M-31 17Q0 27 31 17Q24 45 0 45Q-24 45 -31 17Z" class="grin"/>
  <path d="M-27 20Q0 29 27 20L24 28Q0 35 -24 28Z" fill="white"/>
  <circle cy="9" r="9" fill="#e2303f"/>
  <circle cx="-3" cy="6" r="2.5" fill="#fffa"/>
}

pub view Confetti() {
  for piece in 0..44 {
    <g transform="translate(180 230) rotate({piece * 37 % 170 - 85}) scale({0.5 + F64(piece % 7) / 8.0})">
      <rect
        class="confetti"
        width="12"
        height="7"
        fill={confetti_colors[piece % confetti_colors.size]}
        style.animation-delay="{piece % 4 * 40}ms"
      />
    </g>
  }
}
