// The rivals' portraits. Each toy has its own head, and they share the same acting eyes and mouth.
import ../rules/banter { Mood }
import ../rules/cast { Toy }

pub view Portrait(toy: Toy, mood: Mood) {
  <svg class="portrait {mood.name}" viewBox="-85 -115 170 200" aria-hidden="true">
    <path d="M-58 86Q-56 44 -20 40H20Q56 44 58 86Z" fill="var(--seat, #8c6aa3)"/>
    <path d="M0 60l-20 -9v20l20 -9l20 9v-20Z" fill="var(--crimson)"/>
    <g class="head">
      match toy {
        :rabbit => <Rabbit/>
        :fox => <Fox/>
        :robot => <Robot/>
        :owl => <Owl/>
      }
      for x in [-19, 19] { <Eye x={x} mood={mood}/> }
      <path class="line" d={brows(mood)}/>
      <path class="line mouth" d={mouth(mood)}/>
      if mood is :scared | :gasping | :caught {
        <path class="sweat" d="M44 -30q-9 14 0 15q9 -1 0 -15Z"/>
      }
    </g>
  </svg>
}

view Eye(x: Int, mood: Mood) {
  <g transform="translate({x} -5)">
    match mood {
      :popped => <path class="line" d="M-7 -7L7 7M7 -7L-7 7"/>
      :gloating => <path class="line" d="M-9 3Q0 -9 9 3"/>
      else => {
        <g class="eye">
          <circle r={if mood is :gasping | :scared { 12 } else { 10 }} fill="white"/>
          <circle class="pupil" r={if mood is :gasping | :scared { 3 } else { 5.5 }}/>
        </g>
      }
    }
  </g>
}

table brows(mood: Mood) -> Str {
  :calling                                  => "M-31 -26L-9 -15M31 -26L9 -15"
  :cranking                                 => "M-29 -23L-11 -18M29 -23L11 -18"
  :scared or :gasping or :caught or :popped => "M-30 -22L-12 -28M30 -22L12 -28"
  :doubting                                 => "M-29 -17L-10 -16M10 -24Q20 -32 30 -24"
  else                                      => "M-27 -21Q-19 -25 -12 -22M27 -21Q19 -25 12 -22"
}

table mouth(mood: Mood) -> Str {
  :watching or :content => "M-10 29Q0 37 10 29"
  :cranking             => "M-7 32H7"
  :scared               => "M-12 33l6 -4l6 4l6 -4l6 4"
  :doubting             => "M-9 33Q3 34 11 28"
  :calling              => "M-12 30Q2 40 14 26"
  :caught               => "M-10 36Q0 27 10 36"
  :gasping              => "M0 27a7 9 0 1 0 0.1 0Z"
  :popped               => "M-11 38Q0 22 11 38Z"
  :gloating             => "M-15 27Q0 50 15 27Z"
}

view Rabbit() {
  for tilt in [-12, 12] {
    <g transform="rotate({tilt})">
      <ellipse cx={tilt / 2} cy="-70" rx="15" ry="42" fill="#fdf3ee"/>
      <ellipse cx={tilt / 2} cy="-70" rx="7" ry="30" fill="#ffb3c1"/>
    </g>
  }
  <ellipse cy="4" rx="50" ry="46" fill="#fdf3ee"/>
  for x in [-34, 34] { <circle cx={x} cy="17" r="9" fill="#ffc9d2"/> }
  <path d="M-7 13H7L0 21Z" fill="#f0728e"/>
}

view Fox() {
  <path d="M-46 -10L-54 -74L-10 -38ZM46 -10L54 -74L10 -38Z" fill="#d9622b"/>
  <path d="M-43 -30L-47 -59L-26 -40ZM43 -30L47 -59L26 -40Z" fill="#4a1c14"/>
  <path d="M-64 14Q-48 -44 0 -44Q48 -44 64 14Q36 50 0 50Q-36 50 -64 14Z" fill="#ee7d3b"/>
  <path d="M-64 14Q-26 -2 0 18Q26 -2 64 14Q36 50 0 50Q-36 50 -64 14Z" fill="#fff1df"/>
  <ellipse cy="17" rx="8" ry="5.5" fill="var(--ink)"/>
  <g transform="rotate(-7)">
    <path d="M-19 -42L-22 -88H22L19 -42Z" fill="#5b4a70"/>
    <rect x="-20" y="-55" width="40" height="9" fill="var(--crimson)"/>
    <rect x="-31" y="-46" width="62" height="7" rx="3" fill="#5b4a70"/>
  </g>
  <path d="M19 9a14 14 0 1 1 0.1 0M32 1Q46 26 38 50" class="gilt"/>
}

view Robot() {
  <rect x="-58" y="-10" width="116" height="26" rx="6" fill="#7f93a6"/>
  <rect x="-47" y="-42" width="94" height="90" rx="16" fill="#c3d2de"/>
  <ellipse cy="-96" rx="8" ry="16" fill="var(--cream)"/>
  <path d="M-40 -38L-44 -86H44L40 -38Z" fill="#3f63c9"/>
  <path d="M-42 -70Q0 -36 42 -70" class="gilt"/>
  <circle cy="-71" r="8" fill="var(--gold)"/>
  <rect x="-50" y="-42" width="100" height="8" rx="4" fill="#263a78"/>
  for x in [-33, 33] { <circle cx={x} cy="22" r="8" fill="#e2505a"/> }
  <path d="M0 6L7 19H-7Z" fill="#7f93a6"/>
}

view Owl() {
  <path d="M-46 -14L-60 -58L-16 -40ZM46 -14L60 -58L16 -40Z" fill="#7b5236"/>
  <ellipse cy="2" rx="55" ry="48" fill="#96683f"/>
  <path
    d="M0 -24C-24 -48 -56 -20 -44 12Q-32 46 0 46Q32 46 44 12C56 -20 24 -48 0 -24Z"
    fill="#f0d9ae"
  />
  <path d="M-19 10a15 15 0 1 1 0.1 0M19 10a15 15 0 1 1 0.1 0M-4 -6H4" class="gilt"/>
  <path d="M-7 10H7L0 24Z" fill="#e8892a"/>
  <path d="M-24 -56V-40Q0 -34 24 -40V-56Z" fill="#463a5c"/>
  <path d="M0 -76L48 -61L0 -47L-48 -61Z" fill="#5b4a70"/>
  <path d="M0 -62L38 -56V-38" class="gilt"/>
}
