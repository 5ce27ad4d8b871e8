.ledger { grid-area: ledger; gap: 6px; padding: 12px 14px; }
h2 { margin: 0; font-size: 15px; }
