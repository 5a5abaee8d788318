.roll {
  z-index: 1;
  box-sizing: border-box;
  width: min(100% - 1.25rem, 76rem);
  margin-inline: auto;
  padding: 0.5rem 1rem 0.4rem;
  border-radius: 10px;
  background: var(--paper-roll);
  box-shadow: 0 8px 24px #0009;
  color: var(--ink);
}

header { display: flex; align-items: center; gap: 0.2rem 1.25rem; }
h2 { margin-inline-end: auto; font-size: 1.05rem; font-style: italic; color: inherit; }

.legend { display: flex; gap: 1rem; font-size: 0.78rem; color: #6b5140; white-space: nowrap; }
.legend span { display: flex; align-items: center; gap: 0.3rem; }
.legend i { width: 1.8rem; height: 0.7rem; background: linear-gradient(90deg, #e0331f18, #e0331f); }

.stakes {
  padding: 0.1rem 0.7rem;
  border-radius: 1rem;
  background: var(--ink);
  color: var(--gold);
  font: 700 0.9rem/1.5 var(--font-heading);
  white-space: nowrap;
  animation: swell 700ms;
}

ol { display: grid; grid-template-columns: repeat(32, minmax(0, 1fr)); padding: 0; list-style: none; }
.slot { position: relative; display: grid; margin: 0; padding-top: 1.7rem; }

.staff {
  position: relative;
  height: 4rem;
  border-bottom: 1px solid #c9b48c;
  background: repeating-linear-gradient(#c9b48c 0 1px, transparent 1px 25%);
}
.slot:nth-child(4n + 1) .staff { box-shadow: inset 1px 0 #c9b48c; }
.played .staff { background-color: color-mix(in srgb, var(--seat) 45%, transparent); }
.slot.stop .staff { box-shadow: inset -3px 0 var(--ink); }
.next .staff { z-index: 1; border-radius: 3px; outline: 2px solid var(--ink); }
/* The tune can never get past an armed note. */
.slot:has(.armed) ~ .slot > :not(.flag) { opacity: 0.4; }
.popped .staff { background: var(--crimson); }

.heat { position: absolute; inset: 0; background: #e0331f; transition: opacity 500ms; }

.pin {
  position: absolute;
  left: 50%;
  width: min(0.95rem, 60%);
  aspect-ratio: 1;
  border-radius: 50%;
  background: var(--ink);
  translate: -50% 50%;
}
.pin.short { width: min(0.65rem, 42%); }
.played .pin { background: color-mix(in srgb, var(--seat) 40%, var(--ink)); }
.ringing .pin { animation: ring 600ms ease-out; }
.popped .pin { background: var(--gold); }

.place { font-size: 0.72rem; line-height: 1.7; text-align: center; color: #6b5140; }
.next .place { font-weight: 800; color: var(--ink); }

/* A call's four notes are a dark band, on which those still to play are lit. */
.called .place { background: var(--ink); color: var(--haze); }
.called:not(.played) .place { font-weight: 800; color: var(--gold); }

.flag, .gasp {
  position: absolute;
  z-index: 2;
  display: grid;
  place-items: center;
  border-radius: 50%;
  font-weight: 800;
  line-height: 1;
  animation: swell 500ms;
}
.flag { top: 0.15rem; left: 50%; width: 1.4rem; height: 1.4rem; font-size: 0.85rem; translate: -50%; }
.choice, .armed { background: var(--seat); box-shadow: 0 0 0 1.5px var(--ink); }
.armed :global(svg) { fill: currentColor; }
.spare { color: #1d7568; font-size: 1.1rem; }
.gasp {
  top: -0.45rem;
  right: -0.45rem;
  width: 1.05rem;
  height: 1.05rem;
  background: var(--crimson);
  box-shadow: 0 0 0 1.5px var(--cream);
  color: white;
  font-size: 0.75rem;
}

@keyframes swell { 35% { scale: 1.4; } }
@keyframes ring {
  from { box-shadow: 0 0 0 0 var(--ink); scale: 1.5; }
  to { box-shadow: 0 0 0 0.9rem transparent; }
}

@variant stacked {
  ol { grid-template-columns: repeat(16, minmax(0, 1fr)); }
  .staff { height: 2.8rem; }
  h2 { font-size: 0.9rem; }
}

@variant low {
  .staff { height: clamp(2rem, 100dvh - 37rem, 4rem); }
}

@variant compact {
  .roll { padding: 0.3rem 0.6rem 0.15rem; }
  header { column-gap: 0.4rem; }
  h2 { font-size: 0.75rem; font-weight: 500; }
  .stakes { padding: 0 0.5rem; font-size: 0.72rem; }
  .slot { padding-top: 1.2rem; }
  .staff { height: 1.7rem; }
  .place { font-size: 0.7rem; line-height: 1.3; }
  .slot:has(.armed) ~ .slot > .place { opacity: 0.8; }
  .flag { top: 0.05rem; width: 1.1rem; height: 1.1rem; font-size: 0.72rem; }
  .spare { font-size: 0.95rem; }
}

@variant phone {
  .legend { display: none; }
}

@variant sideways {
  .roll { grid-column: 1 / -1; margin-bottom: 0.35rem; }
}

@variant one-row-roll {
  ol { grid-template-columns: repeat(32, minmax(0, 1fr)); }
}
