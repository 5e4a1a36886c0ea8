.result { display: grid; gap: 1.25rem; grid-template-columns: minmax(0, 1fr); align-items: start }

@media (min-width: 56rem) {
  .result { grid-template-columns: 20rem minmax(0, 1fr); grid-template-rows: auto auto 1fr }
  .winner { grid-column: 1 / -1 }
  .evidence { grid-area: 2 / 2 / span 2 }
}

.winner {
  display: flex;
  align-items: center;
  gap: clamp(1rem, 3vw, 1.75rem);
  padding: clamp(1rem, 3vw, 1.75rem);
  border: 1px solid color-mix(in srgb, var(--gold) 30%, transparent);
  border-radius: calc(var(--radius) * 1.5);
  background: var(--gold-wash);
}

.winner :global(svg) { flex: none; width: 3.25rem; height: 3.25rem; color: var(--gold); stroke-width: 1.4 }
.winner small { color: var(--gold); font-weight: 700; letter-spacing: .08em; text-transform: uppercase }
.winner h2 { margin: 0; font: 700 clamp(1.6rem, 5vw, 2.4rem) / 1.2 var(--font-heading) }
.winner p { margin: .25rem 0 0 }

.final-order { margin: 0 -.5rem; padding: 0; list-style: none }
.final-order button { display: flex; align-items: center; justify-content: start; gap: .75rem; width: 100%; padding: .5rem; border-radius: var(--radius) }
.final-order button:hover { background: var(--muted) }
.final-order button[aria-pressed=true] { background: color-mix(in srgb, var(--ahead) 12%, var(--card)) }
.final-order small { display: block }
.final-order li:first-child .place { background: var(--gold) }
