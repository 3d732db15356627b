figure {
  display: grid;
  grid-template-columns: repeat(auto-fit, minmax(min(19rem, 100%), 1fr));
  gap: 1rem 2rem;
  align-items: center;
  margin: 0;
}

svg { width: 100%; border-radius: 0 0 var(--radius) var(--radius); }

.drained { --shade: color-mix(in srgb, var(--built) 22%, var(--card)); }
.draining { --shade: color-mix(in srgb, var(--funded) 42%, var(--card)); }
.pale { --shade: color-mix(in srgb, var(--water) 35%, var(--card)); }
.middle { --shade: color-mix(in srgb, var(--water) 62%, var(--card)); }
.rich { --shade: color-mix(in srgb, var(--water) 90%, var(--card)); }
.deep { --shade: light-dark(#0b4556, #c3ecf7); }

rect {
  fill: var(--shade);
  stroke: var(--card);
  stroke-width: 0.4;
  transition: y 0.6s, height 0.6s;
}

.ground { fill: light-dark(#d9cfbb, #4a4436); }
.wall { fill: var(--stone); }
line { stroke: var(--foreground); stroke-width: 0.5; stroke-dasharray: 2 1.5; }
text { fill: var(--foreground); font-size: 7px; font-weight: 600; }

h2 { margin: 0 0 0.5rem; color: var(--foreground); }
.ledger { display: block; margin: 0; color: var(--foreground); font-size: 0.9rem; }

.ledger div {
  display: grid;
  grid-template-columns: 1fr auto 4rem;
  gap: 0.5rem;
  align-items: baseline;
  padding-block: 0.25rem;
}

.ledger dt { color: inherit; font-weight: 400; overflow-wrap: anywhere; }
.ledger dd { margin: 0; text-align: end; font-variant-numeric: tabular-nums; }
.ledger .sum { border-top: 1px solid var(--border); font-weight: 700; }

i {
  display: inline-block;
  width: 0.8rem;
  height: 0.8rem;
  margin-inline-end: 0.5rem;
  border-radius: 2px;
  background: var(--shade);
}
