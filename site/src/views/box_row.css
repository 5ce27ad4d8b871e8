.box-row { height: 29px; }
.lane-name { padding-left: 28px; }
.tally { margin-left: auto; color: var(--muted-foreground); font-size: 11px; }
.tally { font-variant-numeric: tabular-nums; }

.meter {
  display: flex;
  flex: none;
  justify-content: space-between;
  width: 36px;
  height: 6px;
  overflow: hidden;
  border-radius: 3px;
  background: var(--border);
}

.read { background: light-dark(#e5b200, var(--marker)); }
.lost { background: var(--fault); }

.bar {
  inset-block: 2px;
  min-width: 3px;
  cursor: grab;
  user-select: none;
  border-radius: 4px;
  box-shadow: inset 0 0 0 1px color-mix(in srgb, var(--kind) 60%, transparent);
  background: color-mix(in srgb, var(--kind) 16%, var(--card));
}

.selected .bar { box-shadow: inset 0 0 0 2px var(--kind); }
.selected .kind-name { font-weight: 700; }

.edge { position: absolute; inset-block: 0; width: min(10px, 25% + 4px); cursor: ew-resize; }
.first { left: -4px; }
.last { right: -4px; }

:is(.selected .edge, .edge:hover)::after {
  content: "";
  position: absolute;
  inset: 5px 2px;
  border: 1px solid var(--card);
  border-radius: 3px;
  background: var(--kind);
}

.wording {
  display: block;
  overflow: hidden;
  padding: 0 8px;
  font-size: 12px;
  line-height: 21px;
  text-overflow: ellipsis;
  white-space: nowrap;
}

.read-here { margin-right: 4px; color: var(--kind); }

.mark { inset-block: 2px; border-radius: 3px; pointer-events: none; }
.mark.attention { inset-block: auto 3px; height: 5px; border-radius: 1px; }

@media (width < 800px) {
  .lane-name { padding-right: 0; font-size: 12px; }
  .tally, .meter { display: none; }
}
