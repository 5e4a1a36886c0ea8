.groups { display: grid; gap: 2rem }
section { display: grid; gap: 1rem; grid-template-columns: repeat(auto-fill, minmax(min(20rem, 100%), 1fr)); margin: 0; padding: 0; border: 0 }
h2, .empty, .alert { grid-column: 1 / -1; max-width: none }
h2, h3, p { margin: 0 }

.tile { display: grid; gap: .35rem; grid-template-rows: auto 1fr auto; margin: 0; color: inherit; text-decoration: none }
.tile:hover { border-color: var(--ahead) }
.tile h3 { font: 700 1.3rem / 1.25 var(--font-heading) }
.tile p { display: flex; align-items: center; gap: .5rem; margin-top: .75rem; font-weight: 600 }
.open { border-top: 3px solid var(--ahead) }
.draft { border-style: dashed; background: none }
.gold { color: var(--gold) }
.gold small { display: block; font-weight: 400 }
