.tiles { grid-template-columns: repeat(auto-fit, minmax(min(20rem, 100%), 1fr)) }
.tiles > li { --gap: .4rem; break-inside: avoid }
h3 { display: flex; align-items: center; gap: .5rem }
.openings { margin: 0; padding: 0; list-style: none; font-weight: 550 }
