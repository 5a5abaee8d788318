.help { width: min(40rem, 100% - 1.5rem); }
header { display: flex; align-items: center; justify-content: space-between; margin-bottom: 0.5rem; }
h2 { font-size: 1.6rem; color: var(--gold); }
h3 { margin-block: 0.9rem 0.2rem; font-size: 1.05rem; color: var(--gold); }
p { margin-block: 0; font-size: 0.95rem; line-height: 1.5; }
