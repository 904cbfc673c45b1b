.invitation { --gap: .5rem; align-items: center; justify-items: center; padding: 1.25rem 2rem; border-radius: var(--radius); background: #0b1130 }
.invitation > * { align-self: center; justify-self: center }
.code { font: 700 clamp(1.9rem, 4vw, 3rem) / 1.2 var(--font-clock); letter-spacing: .06em; white-space: nowrap }
.roster { display: flex; flex-wrap: wrap; gap: .75rem; padding: 0; list-style: none }
.roster li { display: flex; align-items: center; gap: .6rem; margin: 0; padding: .4rem 1rem .4rem .4rem; border: 1px solid var(--border); border-radius: 2rem; background: var(--card); font-weight: 550; overflow-wrap: anywhere }
.off .name { color: var(--muted-foreground); text-decoration: line-through }
