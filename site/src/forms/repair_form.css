.basics { display: grid; grid-template-columns: minmax(0, 1fr) 9rem; gap: 0.8rem; }
.basics input { min-width: 0; }
p { max-width: none; margin: 0; }
fieldset { display: grid; gap: 0.3rem; min-width: 0; }
legend { font-weight: 700; }
.cut small { color: var(--muted-foreground); }

.cut {
  display: grid;
  grid-template-columns: minmax(0, 1fr) auto 6.5rem;
  align-items: center;
  gap: 0.8rem;
  overflow-wrap: anywhere;
}

.cut .input { overflow-wrap: normal; }
.cut input { width: 100%; min-width: 0; text-align: end; }

@media (max-width: 40rem) {
  .basics { grid-template-columns: minmax(0, 1fr); }
}
