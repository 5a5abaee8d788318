.jack, .sway { transform-origin: 180px 240px; }
.jack { animation: spring-out 900ms; }
.sway { animation: sway 1.3s ease-in-out infinite alternate; }
.arm { transform-origin: 30px 56px; animation: wave 450ms ease-in-out infinite alternate; }

.spring { fill: none; stroke: #d9d3e6; stroke-width: 7; stroke-linejoin: round; }
.fingers { stroke: var(--cream); stroke-width: 8; stroke-linecap: round; }
.grin { fill: #4a0c1c; stroke: #e2303f; stroke-width: 4; stroke-linejoin: round; }

.confetti {
  opacity: 0;
  transform-box: fill-box;
  transform-origin: center;
  animation: burst 1.6s cubic-bezier(0.1, 0.8, 0.3, 1);
}

@keyframes spring-out {
  from { scale: 0.4 0.05; }
  16% { scale: 1.15 1.35; }
  36% { scale: 1.05 0.82; }
  56% { scale: 1 1.1; }
  76% { scale: 1 0.95; }
}
@keyframes sway { from { rotate: -5deg; } to { rotate: 5deg; } }
@keyframes wave { to { rotate: -14deg; } }
@keyframes burst { from, 70% { opacity: 1; } to { translate: 0 -330px; rotate: 620deg; } }
