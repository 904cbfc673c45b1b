/* The causes are drawn as a paper ballot, with an oval to fill in. */
.ballot { display: grid; border: 1px solid var(--border); border-radius: var(--radius); background: var(--card); overflow: hidden }
.choice { display: grid; grid-template-columns: auto minmax(0, 1fr); gap: .7rem; align-items: start; padding: .65rem 1rem; border-radius: 0; text-align: start; overflow-wrap: anywhere; outline-offset: -2px }
.choice + .choice { border-top: 1px solid var(--border) }
.choice:disabled { opacity: 1; cursor: default }
.choice:enabled:hover { background: var(--muted) }
.oval { width: 1.4rem; height: .85rem; margin-top: .22rem; border: 1.5px solid var(--foreground); border-radius: 50% }
.choice:disabled .oval { border-color: var(--border) }
[aria-pressed=true] .oval { background: var(--foreground) }
.backers { display: block; color: var(--primary-text); font-weight: 600 }
