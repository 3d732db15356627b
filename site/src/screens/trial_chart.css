figure { container-type: inline-size; margin: 0; }

.trials {
  --row: 2.9rem;
  display: grid;
  grid-template-columns: minmax(0, 1fr) 9% minmax(0, 1fr) 9% minmax(0, 1fr);
  align-items: end;
  margin-bottom: 0.8rem;
}

h3 { margin: 0 0 0.4rem; font: 600 0.85rem var(--font-sans); text-align: center; }
h3 small { display: block; font: 600 1.3rem var(--font-heading); color: var(--foreground); }
ol { list-style: none; margin: 0; padding: 0; }

li {
  display: flex;
  align-items: center;
  gap: 0.5rem;
  height: var(--row);
  margin: 0;
  padding-inline: 0.6rem;
  border-block: 2px solid var(--card);
  background: color-mix(in srgb, var(--stone) 14%, var(--card));
  font-size: 0.85rem;
}

li div { min-width: 0; line-height: 1.25; }
li div > * { display: block; overflow: hidden; text-overflow: ellipsis; white-space: nowrap; }
li small { color: inherit; font-size: 0.75rem; font-weight: 400; }
li b { min-width: 1.1rem; font-variant-numeric: tabular-nums; }
li.is-paid, .key-paid { background: color-mix(in srgb, var(--water) 24%, var(--card)); }
li.is-marked { box-shadow: inset 4px 0 var(--doubt), inset -4px 0 var(--doubt); font-weight: 700; }
.key-marked { background: var(--doubt); }

svg { display: block; width: 100%; height: calc(var(--rows) * var(--row)); }
path { fill: none; stroke: var(--stone); stroke-width: 1.5; vector-effect: non-scaling-stroke; }
path.is-marked { stroke: var(--doubt); stroke-width: 3.5; }

/* On a phone only the middle list has room for names. */
@container (max-width: 34rem) {
  .trials { grid-template-columns: 2.8rem 9% minmax(0, 1fr) 9% 2.8rem; }
  .order:not(#usual) li div { position: absolute; width: 1px; clip-path: inset(50%); }
  h3 small { font-size: 0.9rem; }
}
