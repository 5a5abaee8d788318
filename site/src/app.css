.theater {
  display: grid;
  grid-template: auto minmax(17rem, 1fr) auto auto / minmax(0, 1fr);
  min-height: 100dvh;
  overflow-x: clip;
}

header {
  z-index: 2;
  display: flex;
  align-items: center;
  gap: 1rem;
  min-height: 3rem;
  padding: 0 1.25rem;
  background: #5e1224;
}
h1 { font-size: 1.25rem; color: var(--gold); }
.round { margin-inline-start: auto; font-weight: 600; white-space: nowrap; }

.stage { display: flex; align-items: end; justify-content: space-around; }

.front {
  display: grid;
  grid-template-columns: 13.5rem minmax(0, 1fr);
  align-items: center;
  gap: 1.5rem;
  width: min(100% - 2rem, 76rem);
  min-height: 12rem;
  margin-inline: auto;
}
