.mode { container-type: inline-size; }

header {
  display: flex;
  justify-content: space-between;
  align-items: center;
  gap: 1rem;
  margin-bottom: 0.7rem;
}

h3 { margin: 0; overflow-wrap: anywhere; }
ol { display: flex; flex-wrap: wrap; gap: 0.8rem 1.8rem; list-style: none; margin: 0; padding: 0; }

li {
  position: relative;
  display: flex;
  flex: 1 1 8rem;
  flex-direction: column;
  gap: 0.2rem;
  margin: 0;
  padding: 0.7rem 0.8rem;
  border-radius: var(--radius);
  background: color-mix(in srgb, var(--water) 8%, var(--card));
  font-size: 0.9rem;
  overflow-wrap: anywhere;
}

li:not(:last-child)::after {
  content: "×";
  position: absolute;
  top: 1.7rem;
  left: 100%;
  width: 1.8rem;
  color: var(--muted-foreground);
  font-size: 1.2rem;
  text-align: center;
}

li.score::after { content: "="; }
li.score { flex: 0 1 7.5rem; }
li.product { flex: 0 1 12rem; background: color-mix(in srgb, var(--hazard) 9%, var(--card)); }
li.is-missing { background: var(--hatching); outline: 1px dashed var(--unknown); }

strong { font: 600 1.45rem/1.2 var(--font-heading); }
.product strong { color: var(--hazard); }
.is-missing strong { color: var(--unknown); }
.badge { margin-inline-start: 0.5rem; vertical-align: 0.2rem; }

.cut {
  padding-inline-start: 0.45rem;
  border-inline-start: 3px solid var(--stage);
  color: var(--stage);
}

@container (max-width: 36rem) {
  ol { flex-direction: column; gap: 1.5rem; }
  li, li.score, li.product { flex: none; }
  li:not(:last-child)::after { top: 100%; left: 0; width: 100%; line-height: 1.5rem; }
}
