ul { display: grid; gap: 0.6rem; list-style: none; margin: 0; padding: 0; font-size: 0.9rem; }

li {
  display: grid;
  grid-template-columns: minmax(0, 1fr) auto;
  gap: 0.15rem 0.5rem;
  margin: 0;
  overflow-wrap: anywhere;
}

li > div, li > small { grid-column: 1 / -1; }
li a { color: inherit; text-decoration: none; }
li a:hover { text-decoration: underline; }
li.unassessed { padding: 0.5rem 0.7rem; }
.unassessed strong { color: var(--unknown); }
