.votes { padding: .2rem .3rem; border-radius: .3rem; background: color-mix(in srgb, currentColor 11%, transparent) }
.won { color: var(--ahead); font-weight: 700 }
.lost { color: var(--behind) }
