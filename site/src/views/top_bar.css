header {
  z-index: 2;
  display: flex;
  align-items: center;
  justify-content: end;
  gap: 0.4rem;
  min-height: 3rem;
  padding: 0 1.25rem;
  background: #5e1224;
}
h1 { font-size: 1.25rem; color: var(--gold); }
.round { margin-inline: auto 0.6rem; font-weight: 600; white-space: nowrap; }
button { color: var(--cream); font-size: 1.1rem; }

@media (width > 900px) and (max-height: 720px) {
  header { min-height: 2.4rem; }
}

@media (max-width: 600px), (max-width: 1000px) and (max-height: 500px), (max-width: 900px) and (max-height: 900px) {
  header { gap: 0; min-height: 2.4rem; padding: 0 0.2rem 0 0.7rem; }
  h1 { font-size: 0.95rem; white-space: nowrap; }
  .round { margin-inline-end: 0.2rem; font-size: 0.78rem; }
}
