svg { width: 100%; max-width: 30rem; }
text { fill: var(--muted-foreground); font-size: 10.5px; }
.rule { stroke: var(--border); }
.limit { stroke: var(--water); stroke-width: 1.5; stroke-dasharray: 4 3; }
polygon { fill: color-mix(in srgb, var(--water) 22%, transparent); }
polyline { fill: none; stroke: var(--stone); stroke-width: 2; stroke-linejoin: round; }
circle { fill: var(--card); stroke: var(--stone); stroke-width: 1.5; }
.paid { stroke: var(--water); }
circle.paid { fill: var(--water); }

/* It keeps its height when it gets shorter, so that what's below keeps still. */
#verdict { min-height: 2lh; margin: 0; font-size: 0.9rem; }
