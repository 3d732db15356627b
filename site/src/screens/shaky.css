.sides {
  display: grid;
  grid-template-columns: 18rem minmax(0, 1fr);
  gap: 1.5rem;
  align-items: start;
}

.doubts { display: grid; gap: 0.5rem; list-style: none; margin: 0; padding: 0; }
.doubts li { margin: 0; }

.doubts a {
  display: grid;
  gap: 0.1rem;
  padding: 0.7rem 0.9rem;
  border: 1px solid var(--border);
  border-radius: var(--radius);
  background: var(--card);
  color: inherit;
  text-decoration: none;
  overflow-wrap: anywhere;
}

.doubts a:hover { border-color: var(--doubt); }
.doubts a[aria-current] { border-color: var(--doubt); box-shadow: inset 4px 0 var(--doubt); }
.reach:not(.is-harmless) { color: var(--doubt); font-weight: 600; }
.outcomes { margin: 0; padding-inline-start: 1.1rem; }
.outcomes li { max-width: none; }

@media (max-width: 60rem) {
  .sides { grid-template-columns: minmax(0, 1fr); }
  .doubts { grid-auto-flow: column; grid-auto-columns: 15rem; overflow-x: auto; }
}
