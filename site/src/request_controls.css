small { display: block; margin: 0; color: var(--muted-foreground) }
.asked { margin-inline-end: .25rem; color: var(--primary-text); font-weight: 600 }
.link { font-size: inherit }
.teammate { min-width: 0; white-space: normal; overflow-wrap: anywhere }
