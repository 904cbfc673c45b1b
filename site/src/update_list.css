.updates { display: grid; gap: .6rem; padding: .75rem 1rem; list-style: none }
li { display: grid; grid-template-columns: 5.5rem minmax(0, 1fr); gap: .75rem; align-items: baseline; margin: 0; break-inside: avoid }
p { margin: 0 }
.minute { font: 600 .85rem var(--font-clock); white-space: nowrap }
