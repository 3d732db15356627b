.repair {
  display: flex;
  flex: 1;
  flex-direction: column;
  gap: 0.25rem;
  min-width: 0;
  overflow-wrap: anywhere;
}

h3 { margin: 0; font: 600 1rem/1.3 var(--font-sans); }
p { margin: 0; font-size: 0.85rem; }
.facts { display: flex; flex-wrap: wrap; align-items: center; gap: 0 0.6rem; }
.facts a, .effect { color: var(--muted-foreground); }
.effect.is-unknown { color: var(--unknown); }
footer { display: flex; justify-content: end; gap: 0.3rem; margin-top: auto; padding-top: 0.3rem; }
.edit { margin-inline: -0.4rem auto; }
