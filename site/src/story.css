.story { margin-top: 1rem; padding: 0; list-style: none }
li { position: relative; display: grid; grid-template-columns: 4rem 1.6rem minmax(0, 1fr); gap: .75rem; margin: 0; padding-bottom: .9rem; break-inside: avoid; overflow-wrap: anywhere }
li:not(:last-child)::before { content: ""; position: absolute; inset-block: 1.6rem 0; inset-inline-start: 5.5rem; border-inline-start: 2px solid var(--border) }
p { margin: 0 }
.minute { font: 600 .85rem / 1.6rem var(--font-clock); text-align: end; white-space: nowrap }
.plain-icon { display: grid; place-items: center; height: 1.6rem; border-radius: .4rem; background: var(--muted); color: var(--muted-foreground) }
.quote { width: fit-content; margin-top: .2rem; padding: .35rem .7rem; border: 1px solid var(--border); border-radius: 0 .6rem .6rem; background: var(--card) }
.update { font-weight: 550 }
