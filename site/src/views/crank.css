/* This centers it on the front of the box, at the box's own scale. */
.handle { position: absolute; top: 51.8%; left: 22.2%; width: 55.6%; height: auto; }

.rays { fill: none; stroke: #e2505a; stroke-width: 63; stroke-dasharray: 8.247; }
.arm { filter: drop-shadow(0 0 3px #0008); transition: rotate 260ms ease-out; }
.knob { fill: var(--seat); stroke: var(--ink); stroke-width: 2.5; transition: fill 300ms; }

.yours { cursor: grab; touch-action: none; user-select: none; }
.held { cursor: grabbing; }
.held .arm { transition: none; }

/* This arrow shows which way to wind. */
.nudge { fill: none; stroke: var(--ink); stroke-width: 6; stroke-linecap: round; opacity: 0; }
.yours:not(.held) .nudge { opacity: 1; animation: beckon 900ms infinite alternate; }

@keyframes beckon { to { rotate: 12deg; } }
