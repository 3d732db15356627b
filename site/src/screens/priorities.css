.overview { display: grid; grid-template-columns: minmax(0, 1fr) 22rem; gap: 1.5rem; align-items: start; margin-top: 1.5rem; }
aside { display: grid; gap: 1.5rem; }

@media (max-width: 72rem) {
  .overview { grid-template-columns: minmax(0, 1fr); }
  aside { grid-template-columns: repeat(auto-fit, minmax(min(20rem, 100%), 1fr)); align-items: start; }
}

.example { display: flex; flex-wrap: wrap; gap: 0 0.5rem; color: var(--muted-foreground); font-size: 0.9rem; }
.example p { max-width: none; margin: 0; }
