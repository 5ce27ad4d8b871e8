@import "stet/look";

@palette { color: #2f4f9e; gray: warm; buttons: ink }

:root {
  --font-size: 14px;
  --spacing: 3.5px;
  --radius: 8px;
  --font-serif: "Iowan Old Style", Charter, Georgia, "Liberation Serif", serif;

  /* Yellow always means the reader's attention, and red always means a fault. */
  --marker: #ffd84d;
  --fault: light-dark(#bd2a22, #ff8a80);
  --fault-wash: light-dark(#d92d2014, #ff6a5e1f);
  --pass: light-dark(#1c7340, #74d69a);
  --paper: light-dark(#f4f1ea, #151412);
}

.kind-claim { --kind: light-dark(#2d5fc4, #86adff); }
.kind-price { --kind: light-dark(#0b7a6b, #55d0bb); }
.kind-small_print { --kind: light-dark(#7c45bd, #c6a0f5); }
.kind-picture { --kind: light-dark(#6e6a62, #aaa59b); }

body { background: var(--paper); }

.app { max-width: 1680px; margin: 0 auto; padding: 0 clamp(8px, 2vw, 16px) 32px; outline: none; }

.monitor { grid-area: monitor; display: flex; flex-direction: column; gap: 10px; }

.desk {
  display: grid;
  grid-template:
    "inspector monitor  report" minmax(28.5rem, auto)
    "timeline  timeline timeline"
    "ledger    ledger   ledger"
    / clamp(17.5rem, 22vw, 20rem) minmax(0, 1fr) clamp(22rem, 28.5vw, 27rem);
  gap: 12px;
}

/* These scroll and don't grow, or the timeline would move under the pointer as findings change. */
.inspector, .report { contain: size; }

.panel {
  display: flex;
  flex-direction: column;
  min-width: 0;
  border: 1px solid var(--border);
  border-radius: var(--radius);
  background: var(--card);
}


.panel-body {
  display: grid;
  flex: 1;
  grid-template-columns: minmax(0, 1fr);
  align-content: start;
  gap: 12px;
  min-height: 0;
  margin: 0;
  padding: 12px 14px;
  overflow-y: auto;
  border-radius: 0 0 var(--radius) var(--radius);

  /* The first gradient hides the second, a shadow, once there's nothing more below. */
  background:
    linear-gradient(transparent, var(--card) 50%) bottom / 100% 40px no-repeat local,
    linear-gradient(transparent, light-dark(#0003, #fff3)) bottom / 100% 14px no-repeat;
}


.panel > [role=tablist] { flex: none; padding-inline: 8px; }

/* The inspector's forms have two short fields to a row. */
.fields { display: grid; grid-template-columns: 1fr 1fr; gap: 8px 10px; min-width: 0; }
.fields { margin: 0; padding: 0; border: 0; }
.fields > * { min-width: 0; margin: 0; }
.fields legend { margin-bottom: 6px; padding: 0; font-weight: 700; }
.fields label { gap: 3px; font-size: 12px; }
.fields :is(input, select, textarea) { width: 100%; }
.fields :is(.hint, .whole-row) { grid-column: 1 / -1; }
.hint { margin: 0; color: var(--muted-foreground); font-size: 12px; line-height: 1.35; }

/* A box's name has a dot in its kind's color, wherever it's shown. */
.kind-name { display: inline-flex; align-items: center; gap: 6px; white-space: nowrap; }
.kind-name::before { content: ""; width: 8px; height: 8px; border-radius: 2px; background: var(--kind); }

/* Every lane of the timeline has a name and then a track. */
.lane { display: grid; grid-template-columns: var(--name-width) minmax(0, 1fr); }
.lane-name { display: flex; align-items: center; gap: 6px; padding: 0 10px 0 12px; font-size: 13px; }
.track { position: relative; }

/* These marks are shared by the timeline and its key. */
.attention { background: light-dark(#f5c400, var(--marker)); }
.gap { border: 2px dotted var(--fault); }

.hatched {
  background: repeating-linear-gradient(135deg, light-dark(#0005, #fff5) 0 1.5px, transparent 0 5px);
}

@media (width < 1140px) {
  .desk {
    grid-template:
      "monitor   report" minmax(26rem, auto)
      "timeline  timeline"
      "inspector inspector"
      "ledger    ledger"
      / minmax(0, 1fr) 23rem;
  }

  .inspector { contain: none; }
}

@media (width < 800px) {
  .desk { grid-template: "monitor" "report" 26rem "timeline" "inspector" "ledger" / minmax(0, 1fr); }
}
