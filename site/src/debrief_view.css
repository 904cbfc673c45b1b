.banner { align-items: stretch }
.verdict { margin: 0; font-size: 1.15rem; font-weight: 600; overflow-wrap: anywhere }
.verdict-solved { color: #7fe3b1 }
.verdict-missed { color: #ff9d96 }
.truth { --gap: .5rem; flex: 1 1 22rem; min-width: 0; padding: 1.25rem; border-radius: var(--radius); background: #0b1130 }
.truth h2 { margin: 0; font-size: 1.15rem; overflow-wrap: anywhere }
.print { align-self: start; justify-self: start }
.tiles { grid-template-columns: repeat(auto-fit, minmax(min(20rem, 100%), 1fr)) }
.tiles > li { --gap: .6rem }
h3 { display: flex; align-items: center; gap: .5rem }
.fate { justify-content: start }
.fate .status { align-items: baseline; margin: 0; font-weight: 550; white-space: normal }
