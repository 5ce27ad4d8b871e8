video { position: absolute; inset: 0; width: 100%; height: 100%; background: black; }
video { pointer-events: none; }

.footage {
  display: flex;
  align-items: center;
  gap: 8px;
  margin-top: auto;
  padding: 7px 8px 7px 12px;
  border: 1px dashed var(--input);
  border-radius: var(--radius);
  color: var(--muted-foreground);
  font-size: 13px;
}

.footage span { flex: 1; }
.footage > :global(svg) { flex: none; }
