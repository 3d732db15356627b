fieldset { display: grid; gap: 0.6rem; min-width: 0; }
fieldset > small { color: var(--muted-foreground); }

.step {
  display: grid;
  flex: 1;
  grid-template-columns: minmax(0, 1fr) 7.5rem 13rem auto;
  gap: 0.4rem;
  min-width: 0;
}

.step input, .step select { width: 100%; min-width: 0; }
.add { justify-self: start; }
.score { width: 7.5rem; }

@media (max-width: 40rem) {
  .step { grid-template-columns: minmax(0, 1fr) minmax(0, 1fr) auto; }
  .step input:first-child { grid-column: 1 / -1; }
}
