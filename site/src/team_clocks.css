ul { display: grid; grid-template-columns: minmax(0, 1fr); gap: .75rem; margin: 0; padding: 1rem; list-style: none }
li { display: grid; grid-template-columns: minmax(0, 1fr) auto; align-items: center; margin: 0 }
li > :global(button) { grid-area: 1 / 2 / 3; margin-inline-start: .5rem }
.clock-row { display: flex; gap: .5rem; justify-content: space-between; overflow-wrap: anywhere }
.clock-row strong { flex: none; font-variant-numeric: tabular-nums }
.track { grid-column: 1; height: .45rem; margin-top: .3rem; border-radius: 1rem; background: var(--muted) }
.fill { height: 100%; border-radius: inherit; background: var(--primary); transition: width .4s }
.highest { background: #e9a312 }
