.credibility { display: grid; gap: 0.35rem; font-size: 0.9rem; }
p { display: flex; align-items: baseline; justify-content: space-between; gap: 0.5rem; }
b { font: 700 1.2rem var(--font-heading); color: var(--gold); }
small { color: var(--haze); }

.gauge { height: 0.55rem; border-radius: 1rem; background: #3d2250; }
.gauge div { height: 100%; border-radius: inherit; background: var(--gold); transition: width 700ms; }

@variant compact {
  .credibility { gap: 0.2rem; font-size: 0.75rem; }
  b { font-size: 1rem; }
  small { display: none; }
}
