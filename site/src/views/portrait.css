.portrait { display: block; width: 100%; overflow: visible; }

.line {
  fill: none;
  stroke: var(--ink);
  stroke-width: 3.2;
  stroke-linecap: round;
  stroke-linejoin: round;
}
:is(.gasping, .popped, .gloating) .mouth { fill: #6d1428; }
.gilt { fill: none; stroke: #d99f22; stroke-width: 3; stroke-linecap: round; }
.sweat { fill: #8fdcff; animation: drip 1.3s ease-in infinite; }

.eye { stroke: var(--ink); stroke-width: 1.2; animation: blink 5s var(--lag, 0s) infinite; }
.pupil { fill: var(--ink); translate: var(--gaze, 0) 1px; }

.head { transform-origin: 0 45px; animation: sway 2.6s var(--lag, 0s) infinite alternate ease-in-out; }
:is(.cranking, .doubting, .calling, .gloating) .head { animation-duration: 450ms; }
:is(.scared, .gasping) .head { animation: tremble 140ms infinite; }
.caught .head { rotate: -8deg; animation: reel 700ms; }
.popped .head { rotate: 14deg; animation: reel 700ms; }

@keyframes blink { 0%, 95%, 100% { scale: 1; } 97% { scale: 1 0.1; } }
@keyframes drip { to { opacity: 0; translate: 2px 22px; } }
@keyframes sway { from { rotate: -2.5deg; } to { rotate: 2.5deg; } }
@keyframes tremble { 50% { translate: 1.6px; } }
@keyframes reel { 25% { translate: 0 -28px; rotate: -14deg; } }
