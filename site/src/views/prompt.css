.prompt { font-size: 1.05rem; text-align: center; }
.prompt strong { color: var(--gold); }
.prompt.dire { font-weight: 700; color: #ff8d8d; }

@variant low {
  .prompt { line-height: 1.3; }
}

@variant compact {
  .prompt { font-size: 0.92rem; line-height: 1.3; }
}
