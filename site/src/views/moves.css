.moves { display: grid; grid-template-columns: 1.35fr 1fr 1fr; gap: 0.9rem; width: min(100%, 42rem); }
.moves button { gap: 0.1rem; font-size: 1.4rem; }
.moves button.dire { --edge: #650f1a; background: var(--crimson); color: white; }

@variant compact {
  .moves { gap: 0.5rem; }
  .moves button { align-content: start; padding: 0.7rem 0.4rem; font-size: 1.2rem; }
  .moves small { font-size: 0.75rem; }
}
