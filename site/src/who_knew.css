header { position: sticky; top: 3.25rem; z-index: 5; padding-block: .4rem; background: var(--background) }
.replay { display: flex; flex: 0 1 28rem; gap: .75rem; align-items: center }
.replay input { flex: 1; min-width: 0 }
.replay output { min-width: 6rem; font: 600 .9rem var(--font-clock); white-space: nowrap }
.fact { display: flex; gap: .6rem; padding-block: .3rem; white-space: normal; overflow-wrap: anywhere }
.fact strong { font-weight: 550 }
.fact small { display: block; color: var(--muted-foreground); font-weight: 400 }
.key { display: flex; flex-wrap: wrap; gap: .25rem 1.5rem; max-width: none; font-size: .85rem }
.key > span { display: flex; align-items: center; gap: .4rem }
.knower { display: none }
.words { white-space: pre }
.knew:has(.words) { gap: 0 }
.knew > :global(svg) { margin-inline-end: .3rem }

/* For a large team, the icons stand for the words, which only screen readers then get. */
@media (min-width: 50rem) {
  .fact { min-width: 19rem }
  .crowded .knew { position: relative }
  .crowded .words { position: absolute; width: 1px; overflow: hidden; clip-path: inset(50%) }
}

@media print {
  header { position: static }
  .replay input { display: none }

  /* Paper doesn't scroll, so a check's cells wrap below it, and each says whose it is. */
  .knowledge :global(:is(table, tbody, td)) { display: block; width: auto; min-width: 0 }
  .knowledge :global(thead) { display: none }
  .knowledge :global(tr) { display: grid; grid-template-columns: repeat(5, minmax(0, 1fr)); padding-block: .4rem; border-bottom: 1px solid var(--border); break-inside: avoid }
  .knowledge :global(tr > *) { height: auto; padding: .2rem .5rem; border: 0; box-shadow: none }
  .knowledge :global(tr > :first-child) { grid-column: span 4 }
  .knower { display: block; white-space: normal; overflow-wrap: anywhere }
}
