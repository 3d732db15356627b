.name, .dam { display: block; overflow-wrap: anywhere; }
.dam { color: var(--muted-foreground); font-size: 0.85rem; font-weight: 400; }
.benefit { font-weight: 600; }
.is-unknown { color: var(--unknown); }

@media screen { .planned { max-height: 44rem; } }
