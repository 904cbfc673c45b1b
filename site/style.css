@import "stet/look";

/* The build works out the page's colors from this one. */
@palette { color: #3547a8; gray: cool }

:root {
  --font-size: 15px;
  --font-heading: "Iowan Old Style", Charter, Georgia, "Noto Serif", serif;
  --font-clock: ui-monospace, "SF Mono", Menlo, Consolas, "DejaVu Sans Mono", monospace;
  --night: #131b3f;
  --amber: #ffc857;
}

/* Signing in */
.sign-in { width: 100%; max-width: 24rem; margin-inline: auto }
.signed-out { visibility: hidden }
.sign-in-again { width: 26rem; border: 0; background: none; box-shadow: none }
.sign-in-again[open] { display: grid; gap: 1rem }
.sign-in-again > .row { order: -1 }
.sign-in-again::backdrop { background: var(--background) }
fieldset[name=code] { display: contents }

.welcome { display: grid; grid-template-columns: 1.2fr 1fr; align-items: center; min-height: 100dvh }
.welcome > .night { --gap: 2rem; align-self: stretch; justify-content: center; align-content: center; padding: clamp(1.5rem, 6vw, 5rem); border-radius: 0 }
.welcome .steps { grid-template-columns: 1fr }
.welcome > .sign-in { width: calc(100% - 2rem); margin-block: 1.5rem }
.pitch { font: 600 clamp(1.6rem, 3.2vw, 2.6rem) / 1.2 var(--font-heading) }

/* Parts that several screens use */
.account > a { display: flex; align-items: center; gap: .5rem; color: inherit; text-decoration: none }
.account .wide-only { max-width: 10rem; overflow: hidden; text-overflow: ellipsis; white-space: nowrap }
.status { white-space: normal; overflow-wrap: anywhere }
.short-form { max-width: 28rem }
.night { --muted-foreground: #b9c2ea; color-scheme: dark; padding: 1.5rem; border-radius: var(--radius); background: linear-gradient(120deg, var(--night), #232f6e); color: #fff; print-color-adjust: exact }
.banner { display: flex; flex-wrap: wrap; gap: 1.5rem 3rem; align-items: center; justify-content: space-between }
.banner > :first-child { --gap: .6rem; flex: 1 1 24rem; min-width: 0; overflow-wrap: anywhere }
.prose { max-width: 46rem; white-space: pre-line; overflow-wrap: anywhere }
button.amber { background: var(--amber); color: var(--night); font-weight: 650 }
.night button:not(.amber) { background: #ffffff22; color: #fff }
.eyebrow { display: flex; align-items: center; gap: .5rem; font-size: .78rem; font-weight: 650; letter-spacing: .08em; text-transform: uppercase; color: var(--muted-foreground) }
.night .eyebrow { color: var(--amber) }
.tiles { display: grid; grid-template-columns: repeat(auto-fill, minmax(min(20rem, 100%), 1fr)); gap: 1rem; padding: 0; list-style: none }
.tiles:not(:has(li)) { display: none }
.tiles > li { display: flex; flex-direction: column; margin: 0; overflow-wrap: anywhere }
.tiles footer { margin-top: auto }
.excerpt { display: -webkit-box; -webkit-box-orient: vertical; -webkit-line-clamp: 3; overflow: hidden }

.area-website { --area: #2f66c9 }
.area-feed { --area: #12805f }
.area-servers { --area: #7b4bc4 }
.area-network { --area: #b85c10 }
.area-people { --area: #b93a72 }
.update-icon { --area: #c2410c }
.area-icon { display: inline-grid; flex: none; place-items: center; width: 1.6rem; height: 1.6rem; border-radius: .4rem; background: var(--area); color: #fff; print-color-adjust: exact }

.steps { display: grid; margin-top: 1rem; grid-template-columns: repeat(auto-fit, minmax(14rem, 1fr)); gap: 1.25rem; padding: 0; list-style: none; counter-reset: step }
.steps li { position: relative; margin: 0; padding-inline-start: 2.75rem; color: var(--muted-foreground) }
.steps li::before { counter-increment: step; content: counter(step); position: absolute; inset-inline-start: 0; display: grid; place-items: center; width: 2rem; height: 2rem; border-radius: 50%; background: var(--amber); color: var(--night); font-weight: 700 }
.steps strong { display: block; color: var(--foreground) }
.night .steps strong { color: #fff }

@media (max-width: 50rem) {
  .welcome { grid-template-columns: 1fr }
  .welcome .steps { display: none }
}

@media print {
  .no-print { display: none }
}
