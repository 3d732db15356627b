.ranking {
  --columns: 2rem minmax(0, 1.1fr) minmax(0, 1fr) 8.6rem 6.4rem;
  container-type: inline-size;
  background: var(--card);
  border: 1px solid var(--border);
  border-radius: var(--radius);
}

ol { list-style: none; margin: 0; padding: 0; outline: none; }
li { margin: 0; }

#nudged {
  max-width: none;
  margin: 0;
  padding: 0.6rem 1rem;
  border-bottom: 1px solid var(--border);
  color: var(--muted-foreground);
  font-size: 0.8rem;
}

.headings, .entry {
  display: grid;
  grid-template-columns: var(--columns);
  column-gap: 1rem;
  align-items: center;
  padding: 0.7rem 1rem;
}

.headings { font-size: 0.78rem; font-weight: 600; color: var(--muted-foreground); }
.entry { border-top: 1px solid var(--border); }

.place { font: 600 1.35rem/1.1 var(--font-heading); color: var(--primary-text); }
.is-beyond .place { color: var(--muted-foreground); }

h3 { margin: 0 0 0.15rem; font: 600 1rem/1.3 var(--font-sans); overflow-wrap: anywhere; }

.what p {
  display: flex;
  flex-wrap: wrap;
  align-items: center;
  gap: 0 0.6rem;
  margin: 0;
  font-size: 0.85rem;
}

.what a { color: var(--muted-foreground); overflow-wrap: anywhere; }

.gauge {
  display: grid;
  grid-template-columns: minmax(3.4rem, auto) 1fr;
  align-items: center;
  gap: 0.4rem;
}

.value { font-variant-numeric: tabular-nums; }

.track > div {
  height: 0.6rem;
  min-width: 1px;
  border-radius: 0 3px 3px 0;
  background: var(--water);
  transition: width 0.5s;
}

.is-beyond .track > div { background: var(--stone); }
.benefit { color: var(--muted-foreground); }
.act { display: grid; }

.unit {
  position: absolute;
  width: 1px;
  overflow: hidden;
  clip-path: inset(50%);
  white-space: nowrap;
}

@container (max-width: 44rem) {
  .headings { display: none; }

  .entry {
    grid-template-columns: 1.6rem minmax(0, 1fr) auto;
    gap: 0.3rem 0.6rem;
    padding-inline: 0.8rem;
  }

  li:first-child > .entry:first-child { border-top: 0; }
  .place { grid-row: span 3; align-self: start; }
  .what, .worth { grid-column: span 2; }
  .gauge { grid-template-columns: auto auto 1fr; }
  .unit { position: static; width: auto; clip-path: none; font-size: 0.8rem; }
}

.funding-line {
  margin: 0;
  max-width: none;
  padding: 0.3rem 1rem;
  border-top: 2px dashed var(--water);
  background: color-mix(in srgb, var(--water) 10%, var(--card));
  color: var(--primary-text);
  font-size: 0.8rem;
  font-weight: 600;
  text-align: center;
}

.shift { display: block; font: 700 0.72rem var(--font-sans); white-space: nowrap; }
.rose { color: var(--built); }
.fell, .was { color: var(--hazard); }
.was { font-weight: 600; }

@media (prefers-reduced-motion: no-preference) {
  .has-shifted.slide-0 { animation: slide-0 0.8s ease-in-out; }
  .has-shifted.slide-1 { animation: slide-1 0.8s ease-in-out; }
}

@keyframes slide-0 { from { translate: 0 calc(var(--places) * 100%); background: var(--accent); } }
@keyframes slide-1 { from { translate: 0 calc(var(--places) * 100%); background: var(--accent); } }
