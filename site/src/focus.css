/* A disabled button would let no handler hear a press, so this passes it through to the guard. */
main :global(button:disabled) { pointer-events: none; }
