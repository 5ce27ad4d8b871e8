header { display: flex; align-items: center; justify-content: space-between; margin: -4px -6px -8px 0; }
h2 { margin: 0; font-size: 15px; }
textarea { min-height: 0; resize: none; }
.needs { margin-top: -4px; }
.links { display: grid; grid-template-columns: minmax(0, 1fr); gap: 3px; }
.links :global(.chip) { max-width: 100%; }
.place { display: grid; grid-template-columns: repeat(4, minmax(0, 1fr)); gap: 6px; }
.place :global(input) { padding-inline: 7px; appearance: textfield; }
.place :global(input)::-webkit-inner-spin-button { display: none; }
.showings { display: flex; flex-wrap: wrap; align-items: center; gap: 6px; }
.fields .choice { display: flex; align-items: center; gap: 6px; }
.choice input { flex: none; width: 1rem; height: 1rem; margin: 0; }
