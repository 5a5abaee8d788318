.desk { display: grid; justify-items: center; gap: 0.75rem; padding-block: 0.75rem; }
.aside { display: grid; gap: 0.8rem; }

/* A button that couldn't wrap its words would spill out of its column. */
.moves button, .aside button { white-space: normal; }

.prompt { font-size: 1.05rem; text-align: center; }
.prompt strong { color: var(--gold); }
.prompt.dire { font-weight: 700; color: #ff8d8d; }
.moves button.dire { --edge: #650f1a; background: var(--crimson); color: white; }

.cards, .moves { display: grid; gap: 0.9rem; width: min(100%, 42rem); }
.cards { grid-template-columns: repeat(3, minmax(0, 10rem)); justify-content: center; }
.moves { grid-template-columns: 1.35fr 1fr 1fr; }

.trigger-card {
  display: grid;
  justify-items: center;
  gap: 0;
  height: auto;
  padding: 0.8rem 0.5rem;
  border-radius: 12px;
  background: var(--cream);
  box-shadow: inset 0 0 0 4px var(--cream), inset 0 0 0 6px var(--crimson), 0 6px 14px #0008;
  color: var(--ink);
  text-align: center;
  white-space: normal;
  transition: translate 150ms;
  animation: deal 450ms backwards;
}
.trigger-card:nth-child(1) { rotate: -2.5deg; }
.trigger-card:nth-child(2) { animation-delay: 90ms; }
.trigger-card:nth-child(3) { rotate: 2.5deg; animation-delay: 180ms; }
.trigger-card:is(:hover, :focus-visible) { translate: 0 -6px; }
.trigger-card span { font-size: 0.7rem; letter-spacing: 0.15em; text-transform: uppercase; }
.trigger-card b { font: 700 2.6rem/1.1 var(--font-heading); color: var(--crimson); }
.trigger-card small { font-size: 0.8rem; font-weight: 600; color: inherit; }

.moves button { display: grid; justify-items: center; gap: 0.1rem; font-size: 1.4rem; }
.aside button.call { --edge: #650f1a; display: grid; justify-items: center; padding-inline: 0.4rem; background: var(--crimson); color: white; }
.no-call { font-size: 0.85rem; line-height: 1.3; color: #ff8d8d; }
.switches { display: grid; grid-template-columns: auto 1fr 1fr; align-items: center; gap: 0.4rem; }
.switches span { width: min-content; min-width: 3rem; font-size: 0.85rem; line-height: 1.15; }
.switches button.felt { min-height: 2.6rem; padding: 0; color: var(--gold); font-size: 1.2rem; }
.moves small, .call small { font: 500 0.82rem/1.3 var(--font-sans); color: inherit; }

@variant key-hints {
  .moves button, .call { position: relative; }
  :is(.moves button, .call)::after {
    content: attr(aria-keyshortcuts);
    position: absolute;
    top: 0.4rem;
    right: 0.4rem;
    width: 1rem;
    border: 1px solid;
    border-radius: 4px;
    font: 600 0.65rem/1rem var(--font-sans);
    text-transform: uppercase;
    opacity: 0.55;
  }
}

@keyframes deal { from { opacity: 0; translate: 0 1.5rem; } }

@variant stacked {
  .desk { grid-area: 1 / 1 / auto / -1; align-content: center; gap: 0.5rem; min-height: 9rem; padding-block: 0.5rem; }
  .aside { gap: 0.45rem; }
}

@variant low {
  .desk { gap: 0.5rem; padding-block: 0.35rem; }
  .prompt { line-height: 1.3; }
  .trigger-card { padding-block: 0.5rem 0.6rem; }
  .trigger-card b { font-size: 2.1rem; }
}

@variant compact {
  .desk { grid-area: 1 / 1 / auto / -1; align-content: center; gap: 0.5rem; padding-block: 0.35rem; }
  .aside { gap: 0.45rem; }
  .prompt { font-size: 0.92rem; line-height: 1.3; }
  .cards, .moves { gap: 0.5rem; }
  .moves button { align-content: start; padding: 0.7rem 0.4rem; font-size: 1.2rem; }
  .moves small { font-size: 0.75rem; }
  .call small { font-size: 0.7rem; }
  .trigger-card { padding: 0.5rem 0.6rem 0.6rem; }
  .trigger-card span { display: none; }
  .trigger-card b { font-size: 2rem; }
  .trigger-card small { font-size: 0.72rem; line-height: 1.15; }
  .aside button { padding: 0.5rem 0.4rem; font-size: 0.95rem; }
  .aside button.call { padding: 0.3rem 0.1rem; }

  /* The offer takes the room that's left beside your plate. Any more would move Crank. */
  .aside:has(.switches) { align-self: stretch; grid-template-rows: auto 1fr; }
  .switches button.felt { align-self: stretch; min-height: 2rem; }
}
