.name, .dam { overflow-wrap: anywhere; }
.name { margin-inline-end: 0.4rem; }
.dam { display: block; width: fit-content; color: var(--muted-foreground); font-size: 0.85rem; font-weight: 400; }
.benefit { font-weight: 600; }
.is-unknown { color: var(--unknown); }
