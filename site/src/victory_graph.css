.graph { width: 100%; max-width: 340px; margin-inline: auto; overflow: visible }
.crowded { max-width: 480px }
.crowded .earlier { opacity: .4 }
text { dominant-baseline: central; font-size: 13px }
circle { fill: var(--ahead) }
.first circle { fill: var(--gold) }
.number { fill: var(--card); font-weight: 700; text-anchor: middle }
.name { fill: var(--foreground) }

.arrow { fill: currentColor; color: var(--ahead) }
.arrow line { stroke: currentColor; stroke-width: 3 }
.earlier { color: color-mix(in srgb, var(--muted-foreground) 45%, var(--card)) }
.earlier line { stroke-width: 1.25 }
.skipping { color: var(--behind) }
.skipping line { stroke-dasharray: 7 5 }

/* The names hang outside the drawing, where a narrow card has no room for them. */
@container (max-width: 660px) {
  .name { display: none }
}
