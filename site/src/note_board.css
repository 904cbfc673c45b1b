.board { padding: 0; overflow: hidden }
.notes { display: grid; grid-template-columns: minmax(0, 1fr); align-content: start; min-height: 9rem; max-height: max(12rem, 100dvh - 21rem); padding-block: .4rem; overflow-y: auto }
.nothing { padding: 2rem 1.5rem; text-align: center }
.note { display: grid; grid-template-columns: auto minmax(0, 1fr); gap: .65rem; padding: .55rem 1rem }
.note .prose { margin: 0 }
.from-leader { background: color-mix(in srgb, var(--amber) 20%, var(--card)) }
.update { margin: .3rem .5rem; padding: .55rem .65rem }
.byline { font-size: .85rem; color: var(--muted-foreground); overflow-wrap: anywhere }
.byline strong { color: var(--foreground) }
.topic { width: fit-content; margin-block: .2rem; padding: .05rem .45rem; border-radius: .3rem; background: color-mix(in srgb, var(--area, var(--muted-foreground)) 16%, var(--card)); font-size: .8rem; font-weight: 550; overflow-wrap: anywhere }
form { gap: .5rem; max-width: none; padding: .75rem; border-top: 1px solid var(--border) }
textarea { width: 100%; min-height: 3.75rem }
.send { display: flex; gap: .5rem; justify-content: end }
.send select { flex: 1; min-width: 0; text-overflow: ellipsis }
.later { --gap: .4rem .75rem; justify-content: space-between; padding: .6rem .75rem; border-top: 1px dashed var(--border); font-size: .85rem }
.board:has(.later) .notes { max-height: max(9rem, 100dvh - 25.5rem) }
