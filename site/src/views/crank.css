/* This centers it on the front of the box, at the box's own scale. */
.handle { position: absolute; top: 51.8%; left: 22.2%; width: 55.6%; height: auto; }

.rays { fill: none; stroke: #e2505a; stroke-width: 63; stroke-dasharray: 8.247; }
.arm { filter: drop-shadow(0 0 3px #0008); transition: rotate 260ms ease-out; }
.knob { fill: var(--seat); stroke: var(--ink); stroke-width: 2.5; transition: fill 300ms; }
