.tray { position: relative; padding: .5rem; border-radius: var(--radius) }
.ranked { background: color-mix(in srgb, var(--ahead) 9%, var(--card)) }
.unranked { border: 1px dashed var(--border) }
.tray :global(ul) { min-height: 3.5rem }
.tray :global(li) { background: var(--card); border: 1px solid var(--border); border-radius: var(--radius) }

/* The hint lies over an empty list, which still has to take a drop. */
.hint { position: absolute; margin: 0; max-width: none; inset: 0 1rem; display: grid; place-items: center; text-align: center; color: var(--muted-foreground); pointer-events: none }

.choice { display: flex; flex: 1; align-items: center; gap: .6rem; min-width: 0; min-height: 2.4rem }
.choice button { flex: none }
h3 small { font-weight: 400; margin-inline-start: .4rem }

@media (max-width: 40rem) {
  .tray { margin-inline: -.5rem }
  .choice { gap: .35rem }
  .ranked :global(small) { display: none }
}
