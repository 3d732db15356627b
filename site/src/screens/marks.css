h2, p { margin: 0; }
p { font-size: 0.9rem; }
strong, small { display: block; overflow-wrap: anywhere; }
small { color: var(--muted-foreground); font-size: 0.85rem; font-weight: 400; }
[data-mark][aria-pressed="true"] { color: var(--mark); font-weight: 600; }
