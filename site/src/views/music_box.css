.music-box { position: relative; height: min(95cqh, 46cqw); aspect-ratio: 360 / 440; }
svg { display: block; width: 100%; height: 100%; overflow: visible; pointer-events: none; }
.open { z-index: 3; animation: jolt 450ms; }

.panel { stroke: var(--gold); stroke-width: 3; }
.studs { stroke: var(--gold); stroke-width: 5; stroke-linecap: round; stroke-dasharray: 0 13.74; }

.lid { transform-origin: 66px 236px; transition: translate 250ms; }
.open .lid {
  rotate: -118deg;
  translate: 0 0 !important;
  transition: rotate 280ms cubic-bezier(0.2, 1.7, 0.5, 1);
}
.rattle { transform-origin: 180px 236px; animation: rattle 260ms; }

.eyes { animation: blink 4.5s infinite; }
.pupil { animation: glance 6s infinite; }
.floating { opacity: 0; animation: float 1.5s ease-out; }

@keyframes rattle { 25% { rotate: -1.6deg; } 65% { rotate: 1.2deg; } }
@keyframes jolt { 20% { translate: 0 -1.2rem; rotate: 3deg; } 55% { translate: 0; rotate: -2deg; } }
@keyframes blink { 0%, 94%, 98% { opacity: 1; } 95%, 97% { opacity: 0; } }
@keyframes glance { 10%, 35% { translate: -4px; } 55%, 85% { translate: 4px; } }
@keyframes float { 12%, 50% { opacity: 1; } to { translate: 0 -130px; } }

@variant compact {
  .music-box { height: min(95cqh, 42cqw); }
}

@variant narrow-stage {
  .music-box { height: min(95cqh, 44cqw); margin-inline: -3cqw; }
}
