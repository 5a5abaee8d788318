button.felt.call { --edge: #650f1a; padding-inline: 0.4rem; background: var(--crimson); color: white; }
.no-call { font-size: 0.85rem; line-height: 1.3; color: #ff8d8d; }

@variant compact {
  button.felt.call { padding: 0.3rem 0.1rem; }
  .call small { font-size: 0.7rem; }
}
