.recap { display: grid; gap: 0.45rem; width: 100%; text-align: center; animation: rise 400ms; }
.headline { font: 700 1.15rem/1.3 var(--font-heading); color: var(--gold); }

ul { display: grid; grid-template-columns: repeat(3, 1fr); gap: 0.5rem; padding: 0; list-style: none; }
li {
  display: grid;
  align-content: start;
  margin: 0;
  padding: 0.4rem 0.3rem;
  border-radius: 10px;
  background: var(--velvet);
  font-size: 0.9rem;
  line-height: 1.4;
}
b { color: var(--seat); }
small { color: var(--haze); }
.frights { font-style: italic; }

@keyframes rise { from { opacity: 0; translate: 0 0.6rem; } }

@media (max-width: 600px) {
  .recap { gap: 0.3rem; }
  .headline { font-size: 0.92rem; }
  ul { gap: 0.3rem; }
  li { padding: 0.3rem 0.1rem; font-size: 0.7rem; }
  small { font-size: inherit; }
  .frights { font-size: 0.78rem; line-height: 1.25; }
}
