.clocks { display: flex; gap: .5rem; margin: 0 }
.clocks > div { flex: 1; min-width: 6.5rem; padding: .75rem 1rem; border-radius: var(--radius); background: #0b1130 }
.clocks dt { font-size: .8rem; color: var(--muted-foreground); white-space: nowrap }
.digits { margin: 0; font: 700 2rem / 1.2 var(--font-clock); white-space: nowrap }
.digits small { font: 400 .8rem var(--font-sans); color: var(--muted-foreground) }
.team-time .digits { color: var(--amber) }
.late .digits { color: #ff8f87 }
.leader-bar { padding-block: .6rem }
.leader-bar .badge { height: auto; white-space: normal }

.desk { display: grid; grid-template-columns: minmax(0, 1.2fr) minmax(0, 1.05fr) minmax(0, .85fr); gap: 1.25rem; align-items: start }
.pane { display: grid; grid-template-columns: minmax(0, 1fr); gap: .75rem }
.pane > :global(h2:not(:first-child)) { margin-top: .5rem }

@media (min-width: 62.01rem) {
  .pane-tabs { display: none }
  .pinned { position: sticky; top: 4.25rem }
}

@media (max-width: 62rem) {
  .desk { grid-template-columns: minmax(0, 1fr) }
  .pane:not(.chosen) { display: none }
  .clocks { width: 100% }
  .clocks > div { min-width: 0; padding: .5rem .65rem }
  .digits { font-size: 1.4rem }
}
