.recap { display: grid; gap: 0.45rem; width: 100%; text-align: center; animation: rise 400ms; }
.headline { font: 700 1.15rem/1.3 var(--font-heading); color: var(--gold); }

ul { display: grid; grid-template-columns: repeat(3, 1fr); gap: 0.5rem; padding: 0; list-style: none; }
li {
  display: grid;
  align-content: start;
  margin: 0;
  padding: 0.4rem 0.3rem;
  border-radius: 10px;
  background: var(--velvet);
  font-size: 0.9rem;
  line-height: 1.3;
}
b { color: var(--seat); }
small { color: var(--haze); }
small.calls { color: var(--gold); }
.frights { font-style: italic; }

@keyframes rise { from { opacity: 0; translate: 0 0.6rem; } }

@variant recap-in-rows {
  .recap { gap: 0.25rem; margin-block: -0.2rem; }
  .headline { font-size: clamp(0.9rem, 1.45vw, 1.15rem); line-height: 1.1; }
  ul { grid-template-columns: 1fr; gap: 0.15rem; }
  li, .frights { font-size: clamp(0.8rem, 1.2vw, 0.9rem); line-height: 1.15; }
  li { display: block; padding: 0.15rem 0.4rem; border-radius: 6px; text-align: start; }
  li > :not(:last-child) { margin-inline-end: 0.1rem; }
  li b { display: inline-block; }
  small { display: inline-block; font-size: inherit; }
}

@variant phone {
  .recap { gap: 0.15rem; }
  .headline { font-size: 0.85rem; }
  li { padding: 0.06rem 0.28rem; font-size: clamp(0.72rem, 1.5vw, 0.8rem); }
  .frights { font-size: 0.75rem; line-height: 1.1; }
}
