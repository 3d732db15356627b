.amount { font-size: 0.85rem; }
.amount input { font-size: 1.1rem; font-weight: 600; font-variant-numeric: tabular-nums; }
