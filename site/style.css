@import "stet/look";

@palette { color: #0c6a80 }

/* Each color means one thing on every screen. */
:root {
  --font-heading: "Iowan Old Style", Charter, Georgia, "Liberation Serif", serif;
  --water: light-dark(#1688a3, #4fbcd6);
  --built: light-dark(#2e7d55, #6cc79a);
  --funded: light-dark(#4a5fc1, #9aa8f2);
  --hazard: light-dark(#b8492a, #f08c6c);
  --doubt: light-dark(#966000, #efb650);
  --unknown: light-dark(#8a3f9e, #d69ae6);
  --stone: light-dark(#a9b6ba, #5a686d);
  --hatching: repeating-linear-gradient(135deg, var(--card) 0 6px, color-mix(in srgb, var(--unknown) 7%, var(--card)) 6px 12px);
}

body { background: color-mix(in srgb, var(--water) 4%, var(--background)); }
main.flow { max-width: 84rem; }
h1 { font-size: clamp(1.6rem, 4vw, 2.1rem); overflow-wrap: anywhere; }
hgroup p { max-width: 52rem; overflow-wrap: anywhere; }

.shell > header { padding-inline: max(clamp(1rem, 4vw, 2.5rem), 50% - 39.5rem); }
.tools { --gap: 0.1rem; flex-wrap: nowrap; }

@media (width < 66rem) { .full-name { display: none; } }
@media (width >= 66rem) { .short-name { display: none; } }
@media (48rem < width < 56rem) { .shell > header nav svg { display: none; } }

[data-stage="proposed"] { --stage: var(--muted-foreground); }
[data-stage="studied"] { --stage: var(--primary-text); }
[data-stage="funded"] { --stage: var(--funded); }
[data-stage="built"] { --stage: var(--built); }
.badge.stage { color: var(--stage); background: color-mix(in srgb, var(--stage) 11%, transparent); }

[data-mark="required"] { --mark: var(--primary-text); }
[data-mark="ruled_out"] { --mark: var(--foreground); }
.badge.mark { color: var(--mark); background: none; box-shadow: inset 0 0 0 1px var(--mark); }

#today dd:first-of-type, .is-over dd:first-of-type { color: var(--hazard); }
#forecast dd:first-of-type { color: var(--funded); }
.is-unknown dd:first-of-type { color: var(--unknown); }

.legend {
  display: flex;
  flex-wrap: wrap;
  gap: 0.2rem 1.1rem;
  color: var(--muted-foreground);
  font-size: 0.8rem;
}

.legend i {
  display: inline-block;
  width: 0.7rem;
  height: 0.7rem;
  margin-inline-end: 0.35rem;
  border-radius: 2px;
}

/* Whatever is unknown is hatched, so that it can't be taken for a small amount. */
.unassessed {
  padding: 1rem 1.2rem;
  border: 1px dashed var(--unknown);
  border-radius: var(--radius);
  background: var(--hatching);
}

.unassessed h2 { margin: 0 0 0.3rem; color: var(--unknown); }
.unassessed p, .unassessed ul { margin-block: 0.3rem 0; overflow-wrap: anywhere; }

.preview { min-height: 1.5em; margin: 0; color: var(--primary-text); font-weight: 600; }

/* A name can be of any length, so a question's detail scrolls between its title and its buttons. */
@media screen { dialog.confirm p { max-height: max(5rem, 100dvh - 14rem); overflow-y: auto; } }
