.report { grid-area: report; }

.verdict {
  display: flex;
  align-items: center;
  gap: 12px;
  padding: 10px 14px;
  border-radius: calc(var(--radius) - 1px) calc(var(--radius) - 1px) 0 0;
  background: var(--muted);
}

.verdict > :global(svg) { flex: none; font-size: 24px; }
.verdict h2 { margin: 0; color: inherit; font: 700 1.3rem / 1.2 var(--font-serif); }
.verdict p { margin: 0; font-size: 13px; }
.failing { background: #b92a23; color: white; }
.passing { background: #1c7340; color: white; }

.finding { display: grid; gap: 7px; font-size: 13px; line-height: 1.4; }
.finding + .finding, .finding + .query { padding-top: 12px; border-top: 1px solid var(--border); }
.finding header { display: flex; align-items: baseline; justify-content: space-between; gap: 8px; }
.finding header button { flex: none; }
.finding h3 { margin: 0; font-size: 14px; }
.finding p { margin: 0; overflow-wrap: anywhere; }
.remedy { justify-self: start; height: auto; padding-block: 4px; text-align: start; white-space: normal; }

.query { display: flex; gap: 8px; margin: 0; color: var(--muted-foreground); font-size: 13px; }
.query { overflow-wrap: anywhere; }
.query :global(svg) { flex: none; margin-top: 2px; }

.budget { display: grid; grid-template-columns: auto 1fr auto; align-items: center; gap: 3px 8px; }
.budget, .budget dt, .budget dd { margin: 0; font-size: 12px; }
.figure { font-weight: 600; font-variant-numeric: tabular-nums; text-align: right; }
.over { color: var(--fault); }
.scale { display: flex; min-width: 0; height: 16px; overflow: hidden; border-radius: 3px; }
.scale { background: var(--fault-wash); }

.scale i {
  overflow: hidden;
  box-shadow: inset -1px 0 var(--card);
  background: var(--kind);
  color: var(--card);
  font: 600 10px / 16px var(--font-sans);
  text-align: center;
}

.scale .available { background: light-dark(#f5c400, var(--marker)); }
