.card { padding: .75rem 1rem .25rem }
h3 { display: flex; align-items: center; gap: .5rem; margin: 0 0 .5rem; font-size: .9rem }
ul { margin: 0; padding: 0; list-style: none }
.check { margin: 0; padding-block: .55rem; border-top: 1px solid var(--border); outline: none }
.summary { display: flex; gap: .75rem; align-items: center; justify-content: space-between; min-height: 1.9rem; overflow-wrap: anywhere }
.summary > :first-child { flex: 1; min-width: 0 }
.hidden-count:empty { position: absolute }
.leads, .opened, .runners { display: block; margin: 0; color: var(--muted-foreground) }
.cost { display: flex; flex: none; align-items: center; gap: .25rem; font-variant-numeric: tabular-nums }
.cost.success { min-width: 6.5rem; justify-content: center }
.finding { display: grid; justify-items: start; gap: .4rem; margin-block: .4rem .2rem; padding: .6rem .75rem; border-inline-start: 3px solid var(--area); border-radius: 0 .4rem .4rem 0; background: color-mix(in srgb, var(--area) 10%, var(--card)) }
.finding button { background: var(--card); box-shadow: 0 0 0 1px var(--border) }
