.topics { columns: 24rem; column-gap: 1.5rem; }
article { --gap: 0.7rem; margin-bottom: 1.5rem; break-inside: avoid; }
h2, p { margin: 0; }

.worked {
  padding: 0.6rem 0.8rem;
  border-radius: var(--radius);
  background: color-mix(in srgb, var(--water) 10%, var(--card));
  color: var(--primary-text);
  font-weight: 600;
}
