.join { display: flex; flex-wrap: wrap; gap: 1rem 2rem; align-items: center; justify-content: space-between; padding: 2rem }
.join form { align-items: start }
.join form :global(label) { color: var(--muted-foreground) }
.join form :global(input) { width: 11rem; height: 2.75rem; border-color: #8791c9; background: #0b1130; color: #fff; font: 600 1.25rem var(--font-clock); letter-spacing: .08em; text-transform: uppercase }
.join button { height: 2.75rem; margin-top: 1.7rem }
.card { position: relative }
.card:hover { border-color: var(--primary) }
.card a { color: inherit; text-decoration: none }
.card a::after { content: ""; position: absolute; inset: 0 }
