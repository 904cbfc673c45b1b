small { display: block; margin: 0; color: var(--muted-foreground) }
.asked { margin-inline-end: .25rem; color: var(--primary-text); font-weight: 600 }
.link { font-size: inherit }
.teammate { min-width: 0; white-space: normal; overflow-wrap: anywhere }
.requests { display: grid; grid-template-columns: minmax(0, 1fr); gap: .5rem; margin: 0; padding: 0; list-style: none; outline: none }
.requests:empty { position: absolute }
.request { --gap: .4rem; display: flex; flex-wrap: wrap; gap: .4rem .75rem; align-items: center; justify-content: space-between; min-height: 1.9rem; margin: 0; padding: .6rem 1rem; border-radius: var(--radius); background: color-mix(in srgb, var(--primary) 12%, var(--card)); overflow-wrap: anywhere }
.request > :first-child { flex: 1 1 12rem; min-width: 0 }
.request button { flex: none; min-width: 6.5rem }
