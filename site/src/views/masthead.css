.masthead { display: flex; flex-wrap: wrap; align-items: center; gap: 8px 16px; padding: 10px 0; }
h1 { margin: 0; font: 700 1.6rem / 1.2 var(--font-serif); white-space: nowrap; }

h1 small {
  padding: 1px 5px;
  border-radius: 3px;
  background: var(--marker);
  color: #17140a;
  font: inherit;
  font-size: 0.6em;
}

.title { flex: 1 1 12rem; width: auto; max-width: 26rem; font-weight: 600; }
.title:not(:hover, :focus) { border-color: transparent; box-shadow: none; background: none; }
.tools { display: flex; align-items: center; gap: 2px; margin-left: auto; }

@media (width < 480px) {
  .tools { flex: 1 0 100%; flex-wrap: wrap; justify-content: space-between; gap: 0; }
  .tools :global(button:not(.icon)) { padding-inline: 8px; }
}
