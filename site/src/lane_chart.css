.chart { padding: 1rem 1.75rem 1rem 1.25rem; break-inside: avoid; print-color-adjust: exact }
.lane { display: grid; grid-template-columns: 15rem minmax(0, 1fr); gap: 0 1rem; align-items: center; margin: 0; border-bottom: 1px solid var(--border) }
.who { min-width: 0; padding-block: .3rem; line-height: 1.25; overflow-wrap: anywhere }
.who > * { display: block; line-height: inherit }
.pick:not(.success) { color: var(--muted-foreground) }
.track { position: relative; height: 3.75rem }
.track > * { position: absolute }
.axis .track { height: 1.5rem }
.axis .track span { translate: -50%; font: .75rem var(--font-clock); color: var(--muted-foreground) }
.bar { top: .6rem; display: flex; align-items: center; gap: .3rem; height: 2rem; border-radius: .35rem; background: var(--area); box-shadow: inset -2px 0 var(--card); color: #fff; font-size: .8rem; overflow: hidden }
.wait { background: repeating-linear-gradient(135deg, var(--border) 0 2px, var(--muted) 2px 7px); color: var(--foreground) }
.bar > :global(:first-child) { margin-inline-start: .5rem }
.bar > :global(svg) { flex: none; color: #ffe29a }
.bar > span { padding-inline-end: .4rem; overflow: hidden; text-overflow: ellipsis; white-space: nowrap }
.note-mark { display: inline-block; width: .6rem; height: .6rem; border-radius: 50%; background: var(--foreground) }
.track .note-mark { top: 2.8rem; translate: -50% }
.target { display: inline-block; height: 1rem; border-left: 2px dashed #d9480f }
.track .target { top: 0; height: 100%; pointer-events: none }
.veil { inset-block: 0; right: 0; border-left: 2px solid var(--primary); background: color-mix(in srgb, var(--card) 78%, transparent); pointer-events: none }
.legend { display: flex; flex-wrap: wrap; gap: .25rem 1.25rem; margin: .75rem 0 0; font-size: .85rem }
.legend > span { display: flex; align-items: center; gap: .4rem }

@media (max-width: 50rem) {
  .lane { grid-template-columns: minmax(0, 1fr) }
  .who { padding-top: .5rem }
}
