.ledger { grid-area: ledger; gap: 6px; padding: 12px 14px; }
h2 { margin: 0; font-size: 15px; }
.ledger :global(tr) { --row-background: var(--card); }
.ledger :global(tr:has(.danger)) { --row-background: color-mix(in srgb, var(--fault) 8%, var(--card)); }
