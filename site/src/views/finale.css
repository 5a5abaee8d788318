.finale { width: min(28rem, 100% - 1.5rem); text-align: center; }

.winners { display: flex; justify-content: center; align-items: end; gap: 1rem; }
.winners div { width: 5.5rem; color: var(--gold); font-size: 4.5rem; line-height: 1; }

h2 { margin-block: 0.6rem; font-size: 1.8rem; color: var(--gold); outline: none; }
p { margin-block: 0.8rem; font-size: 0.9rem; color: var(--haze); }

.finale { --background: var(--velvet); --card: var(--velvet); --popover: var(--velvet); }
.finale :global(:is(th, td)) { padding: 0.4rem 0.25rem; white-space: nowrap; }
.finale :global(:is(col, th)) { width: 25% !important; }
.finale :global(tbody tr:last-of-type) { font-weight: 800; color: var(--gold); }

.again { display: flex; flex-wrap: wrap; justify-content: center; gap: 0.8rem; }

@variant upright {
  .finale { padding: 1rem 0.75rem; }
  .finale :global(th) { font-size: 0.72rem; }
  .winners div { width: 3.5rem; font-size: 3rem; }
  .again button { padding-inline: 0.8rem; font-size: 0.95rem; }
}
