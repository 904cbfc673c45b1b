.clocks { display: flex; gap: .5rem; margin: 0 }
.clocks > div { flex: 1 0 auto; padding: .75rem 1rem; border-radius: var(--radius); background: #0b1130 }
.clocks dt { font-size: .8rem; color: var(--muted-foreground); white-space: nowrap }
.digits { margin: 0; font: 700 2rem / 1.2 var(--font-clock); white-space: nowrap }
.digits small { display: inline; font: 400 .8rem var(--font-sans); color: var(--muted-foreground) }
.team-time .digits { color: var(--amber) }
.late .digits { color: #ff8f87 }
.leader-bar { padding-block: .6rem }
.leader-bar .badge { max-width: 100%; height: auto; white-space: normal; overflow-wrap: anywhere }

.desk { display: grid; grid-template-columns: minmax(0, 1.2fr) minmax(0, 1.05fr) minmax(0, .85fr); gap: 1.25rem; align-items: start }
.pane { display: grid; grid-template-columns: minmax(0, 1fr); gap: .75rem }
.pane :global(:is(h2, p:not(.topic))) { margin: 0 }
.pane > :global(h2:not(:first-child)) { margin-top: .5rem }

@media (min-width: 62.01rem) {
  .pane-tabs { display: none }
  .pinned { position: sticky; top: 4.25rem; max-height: calc(100dvh - 5rem); grid-auto-rows: max-content; overflow-y: auto }
}

@media (max-width: 62rem) {
  .desk { grid-template-columns: minmax(0, 1fr) }
  .pane:not(.chosen) { display: none }
  .pane > :global(h2:first-child) { display: none }
  .pane-tabs { position: sticky; top: 3.25rem; z-index: 1; background: var(--background) }
  .clocks { width: 100% }
  .clocks > div { min-width: 0; padding: .5rem .65rem }
  .digits { font-size: 1.4rem }
}
