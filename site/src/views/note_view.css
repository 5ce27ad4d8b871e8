.note { font: 15px / 1.4 var(--font-serif); overflow-wrap: anywhere; white-space: pre-wrap; }
.note::first-line { font-weight: 700; }
