.plate {
  position: relative;
  box-sizing: border-box;
  width: min(100%, 13.5rem);
  padding: 0.55rem 0.8rem 0.65rem;
  border: 2px solid color-mix(in srgb, var(--seat) 35%, var(--velvet));
  border-radius: 14px;
  background: var(--velvet);
  text-align: center;
  transition: border-color 250ms, box-shadow 250ms;
}
.has-crank { border-color: var(--seat); box-shadow: 0 0 24px -2px var(--seat); }

h2 { font-size: 1.1rem; color: var(--seat); }

.coins { display: grid; grid-template-columns: 1fr 1fr; }
.coins div { display: flex; flex-direction: column-reverse; }
dt { font-size: 0.75rem; color: var(--haze); white-space: nowrap; }
.coins dd { font: 700 1.6rem/1.15 var(--font-heading); }
.pot { color: var(--gold); animation: bump 300ms; }
.pot.lost { color: #ff7a7a; }

@keyframes bump { 30% { scale: 1.35; } }
