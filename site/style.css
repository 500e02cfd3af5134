@import "stet/look";

/* Each view's own styles are in the sheet beside it. These are the ones that several share. */
@palette { color: #27408b; gray: warm }

:root {
  --radius: 10px;
  --font-heading: "Iowan Old Style", "Palatino Linotype", Palatino, Georgia, "Liberation Serif", serif;
  --outline: #1d2545;
  --pause: #f5b93c;
}

/* On a phone a timeline drops its labels, so that it still fits. */
@media (width < 44rem) {
  :root { --action-width: 1.5rem; --lane-labels: none; --narration-height: 1rem }
}

/* An element that stands for an action sets --hue, and gets that action's colors. */
.tinted {
  --tone: oklch(0.7 0.14 var(--hue));
  --soft: oklch(0.86 0.07 var(--hue));
  --wash: oklch(0.93 0.035 var(--hue));
}

/* The paints that the scenes are drawn with. */
.picture {
  display: block;
  width: 100%;
  fill: none;
  stroke: var(--outline);
  stroke-width: 3;
  stroke-linecap: round;
  stroke-linejoin: round;

  .paper { fill: white }
  .glow { fill: white; opacity: 0.55 }
  .tone { fill: var(--tone) }
  .soft { fill: var(--soft) }
  .ink { fill: var(--outline) }
  .gold { fill: #ffd166 }
  .good { fill: #2fa874 }
  .chalk { stroke: white; stroke-width: 4 }
  .flat { stroke: none }
}

.panel {
  display: grid;
  grid-template-columns: minmax(0, 1fr);
  align-content: start;
  gap: 0.85rem;
  padding: 1rem 1.25rem 1.25rem;
  border: 1px solid var(--border);
  border-radius: 14px;
  background: var(--card);

  tr { --row-background: var(--card) }
  th { background: var(--card) }
  > header { display: flex; align-items: start; justify-content: space-between; gap: 1rem }
  > header button { flex: none }
  :is(h2, h3) { margin: 0; font-family: var(--font-heading); font-size: 1.3rem }

  @media (width < 44rem) { padding-inline: 0.75rem }
}

/* Lines between the columns show that a grid's cells can be edited. */
.panel [role="grid"] {
  :is(th, td) { padding-inline: 0.6rem }
  td { border-inline-end: 1px solid var(--border); cursor: cell }
  td:first-child { background: var(--muted); font-weight: 600; cursor: default }

  /* A click focuses the grid, which would scroll all of it into view, and then the second half of a
     double click would land on another row. This margin makes it count as filling the window. */
  &:is(:hover, :active) { scroll-margin-block: 100vh }
}
