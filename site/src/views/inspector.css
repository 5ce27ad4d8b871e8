.inspector { grid-area: inspector; }
.lead { margin: 0; font: italic 1.3rem / 1.3 var(--font-serif); }
ol { display: grid; gap: 8px; margin: 0; padding-left: 1.3em; font-size: 13px; line-height: 1.4; }
li { margin: 0; }
.lost { color: var(--fault); text-decoration: underline wavy; }
