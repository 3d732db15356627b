.sway {
  justify-self: start;
  color: var(--muted-foreground);
  font-size: 0.8rem;
  white-space: nowrap;
}

.holds { color: var(--built); }

.rests {
  display: inline-flex;
  align-items: center;
  gap: 0.3rem;
  padding: 0.15rem 0.5rem;
  border-radius: 1rem;
  background: color-mix(in srgb, var(--doubt) 12%, transparent);
  color: var(--doubt);
  font-weight: 600;
  text-decoration: none;
}

.rests:hover { text-decoration: underline; }
