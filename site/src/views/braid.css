.braid {
  display: grid;
  grid-template: repeat(4, auto) / 6rem minmax(0, 1fr);
  padding-right: 2px;
}

.crowded { --lane-labels: none; --narration-height: 1rem }

/* Zoomed this far, even a phone has room for the labels. */
.roomy { --lane-labels: initial; --narration-height: initial }

/* The lanes scroll, and still share their rows with the names, which don't. */
.braid :global(:is(.frame, .stretched)) { display: grid; grid-row: 1 / -1; grid-template: subgrid / minmax(0, 1fr) }
.braid > :global(.frame) { grid-column: 2 }
strong { grid-area: 2 / 1; align-self: center; padding-right: 0.5rem; font-size: 0.85rem; overflow-wrap: anywhere }
strong.second { grid-row: 4 }

.strand { display: flex; flex-direction: column; gap: 3px }
.strand.second { flex-direction: column-reverse }

svg { display: block; width: 100%; height: 3.5rem; overflow: visible }
.ribbon { fill: var(--tone); opacity: 0.35 }
.thread { fill: none; stroke: var(--foreground); stroke-width: 2; vector-effect: non-scaling-stroke }

@media (width < 44rem) {
  .braid { grid-template-columns: auto minmax(0, 1fr) }
  strong { max-width: 5rem; font-size: 0.75rem }
}

@media (prefers-reduced-motion: no-preference) {
  .ribbon { transition: d 0.4s }
}
