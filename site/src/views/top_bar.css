header {
  z-index: 2;
  display: flex;
  align-items: center;
  justify-content: end;
  gap: 0.4rem;
  min-height: 3rem;
  padding: 0 1.25rem;
  background: #5e1224;
}
h1 { font-size: 1.25rem; color: var(--gold); }
.round { margin-inline: auto 0.6rem; font-weight: 600; white-space: nowrap; }
button { color: var(--cream); font-size: 1.1rem; }

@variant low {
  header { min-height: 2.4rem; }
}

@variant compact {
  header { gap: 0; min-height: 2.4rem; padding: 0 0.2rem 0 0.7rem; }
  h1 { font-size: 0.95rem; white-space: nowrap; }
  .round { margin-inline-end: 0.2rem; font-size: 0.78rem; }
}
