.timeline { --name-width: 14.5rem; grid-area: timeline; min-width: 0; }
header { display: flex; flex-wrap: wrap; align-items: center; gap: 8px 16px; padding: 8px 12px; }

.add { display: flex; flex-wrap: wrap; gap: 6px; }
.add :global(svg) { color: var(--kind); }

.legend { display: flex; flex-wrap: wrap; gap: 4px 16px; margin: 0 0 0 auto; padding: 0; }
.legend li { display: flex; align-items: center; gap: 6px; margin: 0; font-size: 12px; }
.swatch { width: 18px; height: 12px; border-radius: 2px; }
.crowded { border-inline: 1px solid var(--fault); background: var(--fault-wash); }

.lanes { position: relative; isolation: isolate; margin-right: 12px; padding-bottom: 8px; }
.overlay { position: absolute; inset: 0 0 0 var(--name-width); pointer-events: none; }

.ruler { height: 26px; }
.ruler .lane-name { font-size: 11px; line-height: 26px; overflow: hidden; white-space: nowrap; }
.ruler .track { border-radius: 4px 4px 0 0; background: var(--muted); overflow: hidden; }
.ruler .track:has(:focus-visible) { outline: 2px solid var(--ring); }
.ruler input { position: absolute; inset: 0; width: 100%; height: 100%; margin: 0; }
.ruler input { opacity: 0; appearance: none; cursor: col-resize; }
.ruler input::-webkit-slider-thumb { width: 1px; height: 26px; appearance: none; }
.ruler input::-moz-range-thumb { width: 1px; border: 0; }

.tick {
  position: absolute;
  bottom: 0;
  padding: 0 0 2px 4px;
  border-left: 1px solid var(--input);
  color: var(--muted-foreground);
  font-size: 11px;
  white-space: nowrap;
}

.reader { height: 36px; border-bottom: 1px solid var(--border); }

.glance {
  inset-block: 6px;
  overflow: hidden;
  border-radius: 3px;
  box-shadow: inset -1px 0 var(--card);
  background: var(--marker);
  color: #17140a;
  font: 600 11px / 23px var(--font-sans);
  text-indent: 6px;
  text-overflow: ellipsis;
  white-space: nowrap;
}

.to-come { position: absolute; inset: 0; background: var(--card); opacity: 0.5; pointer-events: none; }

/* Each row is as wide as the ruler, with its handle laid over the start of its name. */
.rows { display: block; margin: 3px 0 0; padding: 0; }

.rows > :global(li) {
  position: relative;
  display: block;
  margin: 0;
  padding: 0;
  border: 0;
  border-radius: 0;
  background: none;
}

.rows > :global(li > button) {
  position: absolute;
  top: 50%;
  left: 2px;
  margin: 0;
  translate: 0 -50%;
  scale: 0.8;
  opacity: 0.6;
}

.nothing { margin: 0; padding: 32px 12px 12px var(--name-width); text-align: center; }

.band { z-index: -1; inset-block: 26px 8px; border-inline: 1px solid var(--fault); background: var(--fault-wash); }

/* There's always room for one lane, so the rows stay put as a drag makes or clears an overload. */
.overloads, .overload-lane { min-height: 20px; }
.band-title { padding-right: 4px; color: var(--fault); font-size: 11px; line-height: 1.2; }
.short { display: none; }
.stretch { inset-block: 4px; min-width: 3px; border-radius: 3px; background: #c9302a; }

.playhead { position: absolute; inset-block: 0 8px; border-left: 2px solid var(--foreground); }

.playhead::before {
  content: "";
  position: absolute;
  left: -7px;
  border: 6px solid transparent;
  border-top: 9px solid var(--foreground);
}

/* On a phone the whole timeline is in view, with each row's name and nothing more beside it. */
@media (width < 800px) {
  .timeline { --name-width: 7.75rem; }
  .legend { margin: 0; }
  .long { display: none; }
  .short { display: inline; }
  .tick:not(:nth-of-type(5n + 1)), .ruler .lane-name { visibility: hidden; }
  .nothing { padding-left: 12px; }
}
