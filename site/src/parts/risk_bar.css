.risk-bar { display: flex; height: 0.6rem; }
.risk-bar div { transition: width 0.5s; }
.stays { min-width: 2px; background: var(--hazard); }
.goes { background: var(--funded); }
