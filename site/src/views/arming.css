.cards {
  display: grid;
  grid-template-columns: repeat(3, minmax(0, 10rem));
  justify-content: center;
  gap: 0.9rem;
  width: min(100%, 42rem);
}

.trigger-card {
  display: grid;
  justify-items: center;
  gap: 0;
  height: auto;
  padding: 0.8rem 0.5rem;
  border-radius: 12px;
  background: var(--cream);
  box-shadow: inset 0 0 0 4px var(--cream), inset 0 0 0 6px var(--crimson), 0 6px 14px #0008;
  color: var(--ink);
  text-align: center;
  transition: translate 150ms;
  animation: deal 450ms backwards;
}
.trigger-card:nth-child(1) { rotate: -2.5deg; }
.trigger-card:nth-child(2) { animation-delay: 90ms; }
.trigger-card:nth-child(3) { rotate: 2.5deg; animation-delay: 180ms; }
.trigger-card:is(:hover, :focus-visible) { translate: 0 -6px; }
.trigger-card span { font-size: 0.7rem; letter-spacing: 0.15em; text-transform: uppercase; }
.trigger-card b { font: 700 2.6rem/1.1 var(--font-heading); color: var(--crimson); }
.trigger-card small { font-size: 0.8rem; font-weight: 600; color: inherit; }

.switches { display: grid; grid-template-columns: auto 1fr 1fr; align-items: center; gap: 0.4rem; }
.switches span { width: min-content; min-width: 3rem; font-size: 0.85rem; line-height: 1.15; }
.switches button.felt { min-height: 2.6rem; padding: 0; color: var(--gold); font-size: 1.2rem; }

@keyframes deal { from { opacity: 0; translate: 0 1.5rem; } }

@variant low {
  .trigger-card { padding-block: 0.5rem 0.6rem; }
  .trigger-card b { font-size: 2.1rem; }
}

@variant compact {
  .cards { gap: 0.5rem; }
  .trigger-card { padding: 0.5rem 0.6rem 0.6rem; }
  .trigger-card span { display: none; }
  .trigger-card b { font-size: 2rem; }
  .trigger-card small { font-size: 0.72rem; line-height: 1.15; }
  .switches button.felt { align-self: stretch; min-height: 2rem; }
}
