.damaged { display: grid; gap: 0.5rem; }
p, ul { margin: 0; }
ul { display: grid; gap: 0.4rem; padding: 0; }
