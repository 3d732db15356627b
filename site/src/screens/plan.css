h2 { margin: 0; }
.stats { grid-template-columns: repeat(auto-fit, minmax(8rem, 1fr)); margin: 0; }
#after dd:first-of-type { color: var(--funded); }
.alert { display: block; max-width: none; }
.unassessed { padding-block: 0.6rem; }
.unassessed p { max-width: none; margin: 0; font-size: 0.9rem; }
.unassessed strong { color: var(--unknown); }

.halves {
  display: grid;
  grid-template-columns: repeat(auto-fit, minmax(min(34rem, 100%), 1fr));
  gap: 1.5rem;
  align-items: start;
}
