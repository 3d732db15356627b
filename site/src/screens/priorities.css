.hero {
  position: relative;
  isolation: isolate;
  display: grid;
  gap: 1.4rem;
  padding: clamp(1rem, 3vw, 1.8rem);
  border-radius: calc(var(--radius) * 2);
  background: linear-gradient(160deg, #0d4557, #08262f 75%);
  color: #f0f8fa;
  --muted-foreground: #b4ccd3;
  --border: #ffffff2b;
}

.hero hgroup { margin: 0; }
.hero hgroup p { max-width: 36rem; }
.stats { grid-template-columns: repeat(auto-fit, minmax(8rem, 1fr)); margin: 0; }

.scenery {
  position: absolute;
  z-index: -1;
  top: 1.2rem;
  right: 1.8rem;
  width: 31rem;
  mask: linear-gradient(90deg, transparent 8%, #000 45% 88%, transparent);
}

.hills { fill: #ffffff12; }
.lake { fill: #1688a3; }
.wall { fill: #c4d2d6; }
.spill { fill: none; stroke: #7fd3e8; stroke-width: 3; stroke-linecap: round; }

.overview {
  display: grid;
  grid-template-columns: minmax(0, 1fr) 22rem;
  gap: 1.5rem;
  align-items: start;
  margin-top: 1rem;
}

aside { display: grid; gap: 1.5rem; }

@media print {
  .hero { background: none; color: inherit; --muted-foreground: inherit; }
}

@media (max-width: 72rem) {
  .scenery { display: none; }
  .overview { grid-template-columns: minmax(0, 1fr); }

  aside {
    grid-template-columns: repeat(auto-fit, minmax(min(20rem, 100%), 1fr));
    align-items: start;
  }
}

.example {
  display: flex;
  flex-wrap: wrap;
  gap: 0 0.5rem;
  color: var(--muted-foreground);
  font-size: 0.9rem;
}

.example p { max-width: none; margin: 0; }
