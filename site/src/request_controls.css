small { display: block; margin: 0; color: var(--muted-foreground) }
.asked { color: var(--primary-text); font-weight: 600 }
.link { font-size: inherit }
