header {
  z-index: 2;
  display: flex;
  align-items: center;
  justify-content: end;
  gap: 0.4rem;
  min-height: 3rem;
  padding: 0 1.25rem;
  background: #5e1224;
}
h1 { font-size: 1.25rem; color: var(--gold); }
.round { margin-inline: auto 0.6rem; font-weight: 600; white-space: nowrap; }
button { color: var(--cream); font-size: 1.1rem; }
