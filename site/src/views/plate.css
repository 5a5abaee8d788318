.plate {
  position: relative;
  box-sizing: border-box;
  width: min(100%, 15rem);
  padding: 0.45rem 0.5rem 0.35rem;
  border: 2px solid color-mix(in srgb, var(--seat) 35%, var(--velvet));
  border-radius: 14px;
  background: var(--velvet);
  text-align: center;
  transition: border-color 250ms, box-shadow 250ms;
}
.has-crank { border-color: var(--seat); box-shadow: 0 0 24px -2px var(--seat); }

h2 { font-size: 1.1rem; color: var(--seat); }

.coins { display: grid; grid-template-columns: 1fr 1fr; }
.coins div { display: flex; flex-direction: column-reverse; }
dt { font-size: 0.75rem; color: var(--haze); white-space: nowrap; }
.coins dd { font: 700 1.6rem/1.15 var(--font-heading); }
.pot { color: var(--gold); animation: bump 300ms; }
.pot.lost { color: #ff7a7a; }

.habits {
  display: grid;
  grid-template-columns: 1fr 1fr;
  margin-top: 0.35rem;
  padding: 0.3rem 0 0;
  border-top: 1px solid #fff2;
  font-size: 0.75rem;
  color: var(--haze);
  list-style: none;
  cursor: help;
}
.habits li { margin: 0; }
.habits b { color: var(--cream); white-space: nowrap; }

.introduction p { min-height: 2.6em; font-size: 0.85rem; line-height: 1.3; color: var(--haze); }
.introduction button { color: var(--gold); }

@keyframes bump { 30% { scale: 1.35; } }

@variant compact {
  .plate { padding: 0.15rem 0.2rem; }
  h2 { font-size: 0.85rem; line-height: 1.2; }
  .coins { grid-template-columns: auto auto; justify-content: space-evenly; column-gap: 0.25rem; }
  .coins dd { font-size: 1.1rem; }
  dt { font-size: 0.7rem; line-height: 1.3; }
  .habits { grid-template-columns: 1fr; margin-top: 0.1rem; padding-top: 0.1rem; font-size: 0.7rem; line-height: 1.2; }
}

@variant phone {
  .introduction p { min-height: 3.9em; font-size: 0.7rem; }
  .introduction button { padding-inline: 0.3rem; font-size: 0.75rem; }
}
