.theater {
  display: grid;
  grid-template: auto minmax(17rem, 1fr) auto auto / minmax(0, 1fr);
  min-height: 100dvh;
  overflow: clip;
  background: var(--night);
  color: var(--cream);
}

/* From front to back: the spotlight, the floor and the striped wall of the tent. */
.stage {
  position: relative;
  container-type: size;
  margin-bottom: -0.6rem;
  background:
    radial-gradient(ellipse 26% 85% at 50% 72%, #ffcf7a55, #ff9d5c18 60%, transparent),
    linear-gradient(transparent 84%, #2a1220 84%, #4d2426 84.6%, #2c1422 96%, var(--night)),
    radial-gradient(ellipse 70% 110% at 50% 70%, transparent 30%, var(--night)),
    repeating-linear-gradient(90deg, #3a1b4a 0 3.5rem, #301640 0 7rem) center;
}

/* The height is set on the row. If it came from the stage's min-height, Chromium would take a cqh as 0. */
.theater:has(.titled) { grid-template-rows: auto minmax(19.4rem, 1fr) auto auto; }

/* The scalloped valance, and the curtains on each side. */
.stage::before, .stage::after { content: ""; position: absolute; pointer-events: none; }
.stage::after {
  inset: 0 0 auto;
  height: 1.5rem;
  background:
    radial-gradient(2rem 1.4rem at top, #5e1224 88%, var(--gold) 91% 97%, transparent)
    center / 4rem 100%;
}
.stage::before {
  inset: 0 0 4%;
  background: repeating-linear-gradient(90deg, #4a0c1c 0, #a3233a 1.1rem, #4a0c1c 2.2rem);
  mask: radial-gradient(ellipse 48% 135% at 50% 100%, transparent 99.7%, black);
  opacity: 0.85;
}

.players {
  position: absolute;
  inset: 0 0.6rem 1.2rem;
  display: grid;
  grid-template-columns: minmax(0, 17rem) auto minmax(0, 17rem);
  place-content: end center;
  place-items: end center;
  gap: 0 2cqw;
}

.front {
  display: grid;
  grid-template-columns: 15rem minmax(0, 1fr) 15rem;
  align-items: center;
  gap: 1.5rem;
  width: min(100% - 2rem, 76rem);
  min-height: 12rem;
  margin-inline: auto;
}

@variant narrow {
  .front { grid-template-columns: 12.5rem minmax(0, 1fr) 11.5rem; gap: 1rem; }
}

@variant stacked {
  .front {
    grid-template-columns: repeat(2, minmax(0, 15rem));
    place-content: start center;
    gap: 0 0.9rem;
    width: calc(100% - 1.25rem);
    min-height: 17.5rem;
    padding-bottom: 0.5rem;
  }
}

@variant low {
  .theater { grid-template-rows: auto minmax(15rem, 1fr) auto auto; }
  .front { min-height: 11rem; }
}

@variant compact {
  .theater { grid-template-rows: auto minmax(11.75rem, 1fr) auto auto; }
  .players { inset: 0 0.3rem 0.9rem; gap: 0; }
  .front {
    grid-template: 1fr auto / repeat(2, minmax(0, 15rem));
    gap: 0 0.7rem;
    min-height: 15.5rem;
    padding-bottom: 0.4rem;
  }
}

@variant sideways {
  .theater:has(.front) { grid-template: auto minmax(11.75rem, 1fr) auto / minmax(0, 1fr) max(22rem, 48%); }
  .front { grid-area: 1 / 2 / 3; width: calc(100% - 1.25rem); }
}
