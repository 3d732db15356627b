.standing {
  display: grid;
  grid-template-columns: 12rem minmax(0, 1fr);
  gap: 2rem;
  align-items: center;
}

.stats > div { border: 0; padding: 0; }

.repairs {
  display: grid;
  grid-template-columns: repeat(auto-fill, minmax(min(17rem, 100%), 1fr));
  gap: 1rem;
  outline: none;
}

.repairs .card { display: grid; padding: 0.9rem; }

@media (max-width: 60rem) {
  .standing { grid-template-columns: minmax(0, 1fr); gap: 1rem; }
}
