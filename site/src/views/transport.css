.transport { display: flex; flex-wrap: wrap; align-items: center; gap: 6px 10px; }
.transport p { display: flex; align-items: center; gap: 6px; margin: 0; white-space: nowrap; }
.play { width: 5.75rem; }
.steps { display: flex; }
.clock { min-width: 8rem; font-variant-numeric: tabular-nums; }
.transport .reader-status { margin-left: auto; font-variant-numeric: tabular-nums; }
