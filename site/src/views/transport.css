.transport { display: flex; flex-wrap: wrap; align-items: center; gap: 6px 10px; }
.transport p { display: flex; align-items: center; gap: 6px; margin: 0; white-space: nowrap; }
.play { width: 5.75rem; }
.steps { display: flex; }
.clock { min-width: 7.75rem; font-variant-numeric: tabular-nums; }

/* Its width doesn't depend on its words, so the row can't wrap and unwrap during play. */
.reader-status { flex: 1 0 16rem; justify-content: end; min-width: 0; }
.reader-status { font-variant-numeric: tabular-nums; }
