header { position: sticky; top: 3.25rem; z-index: 5; padding-block: .4rem; background: var(--background) }
.replay { display: flex; flex: 0 1 28rem; gap: .75rem; align-items: center }
.replay input { flex: 1; min-width: 0 }
.replay output { min-width: 6rem; font: 600 .9rem var(--font-clock); white-space: nowrap }
.fact { display: flex; gap: .6rem; padding-block: .3rem; white-space: normal; overflow-wrap: anywhere }
.fact strong { font-weight: 550 }
.fact small { display: block; color: var(--muted-foreground); font-weight: 400 }

@media print {
  header { position: static }
  .replay input { display: none }
}
