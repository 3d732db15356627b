.board {
  display: grid;
  grid-template-columns: repeat(4, minmax(15rem, 1fr));
  gap: 1rem;
  overflow-x: auto;
}

.column {
  display: grid;
  grid-template-rows: auto 1fr;
  gap: 0.6rem;
  padding: 0.7rem;
  border-top: 4px solid var(--stage);
  border-radius: var(--radius);
  background: color-mix(in srgb, var(--stage) 9%, var(--background));
}

.column header {
  display: grid;
  grid-template-columns: 1fr auto;
  align-items: baseline;
  padding-inline: 0.2rem;
}

h2 { margin: 0; color: var(--stage); }
.total, .bought { font-size: 0.85rem; font-weight: 600; }
.column small { grid-column: 1 / -1; color: var(--muted-foreground); }
.bought, .left-out { grid-column: 1 / -1; margin: 0; font-size: 0.85rem; }
.left-out { color: var(--unknown); }
.cards { min-height: 8rem; }
.cards :global(li) { align-items: start; padding-block: 0.6rem; background: var(--card); }

/* A large board has thousands of cards, so those far down wait to be laid out until they're near. */
.cards :global(li:nth-child(n + 50)) {
  content-visibility: auto;
  contain-intrinsic-block-size: auto 7rem;
}
