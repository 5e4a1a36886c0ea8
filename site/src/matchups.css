h2, h3, p { margin: 0 }
h2 { outline: none }
.matchups { margin: 0; padding: 0; list-style: none }
.matchups > li { display: grid; gap: .35rem; margin: 0; padding-block: .9rem }
.matchups > li + li { border-top: 1px solid var(--border) }
.title { display: flex; flex-wrap: wrap; align-items: center; gap: .2rem .6rem }
.no-preference { margin-inline-start: auto }

.tug { display: grid; grid-template-columns: minmax(1.6rem, auto) 1fr minmax(1.6rem, auto); align-items: center; gap: .4rem; font-size: 1.15rem }
.for { color: var(--ahead) }
.against { color: var(--behind); text-align: end }
.rope { display: flex; height: .7rem; overflow: hidden; border-radius: 1rem; background: var(--border); print-color-adjust: exact }
.rope .for, .rope .against { background: currentColor }

.reason p { color: var(--muted-foreground) }
.chain { margin: .5rem 0 0; padding: .5rem .9rem; border-inline-start: 3px solid var(--ahead); background: color-mix(in srgb, var(--ahead) 7%, var(--card)); list-style: none }
