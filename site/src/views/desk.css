.desk { display: grid; justify-items: center; gap: 0.75rem; padding-block: 0.75rem; }
.aside { display: grid; gap: 0.8rem; }

/* A button that couldn't wrap its words would spill out of its column. */
:is(.desk, .aside) :global(button) { white-space: normal; }

@variant stacked {
  .desk { grid-area: 1 / 1 / auto / -1; align-content: center; gap: 0.5rem; min-height: 9rem; padding-block: 0.5rem; }
  .aside { gap: 0.45rem; }
}

@variant low {
  .desk { gap: 0.5rem; padding-block: 0.35rem; }
}

@variant compact {
  .desk { grid-area: 1 / 1 / auto / -1; align-content: center; gap: 0.5rem; padding-block: 0.35rem; }
  .aside { gap: 0.45rem; }
  .aside :global(button) { padding: 0.5rem 0.4rem; font-size: 0.95rem; }

  /* The offer takes the room that's left beside your plate. Any more would move Crank. */
  .aside:has(:global(.switches)) { align-self: stretch; grid-template-rows: auto 1fr; }
}
