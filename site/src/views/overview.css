.overview { padding: 0 }

li {
  position: relative;
  display: grid;
  grid-template-columns: 5.5rem 1fr 3.25rem 16rem;
  align-items: center;
  gap: 0.25rem 0.5rem;
  margin: 0 -0.5rem;
  padding: 0.4rem 0.5rem;
  border-radius: var(--radius);
}

li:hover { background: var(--muted) }
button { font-size: 0.85rem; font-weight: 600; text-align: start; overflow-wrap: anywhere }

/* The whole row is the button. */
button::after { content: ""; position: absolute; inset: 0; z-index: 1 }

.miniature {
  --actions-height: 1.1rem;
  --narration-height: 0.5rem;
  --lane-labels: none;
  display: grid;
  gap: 2px;
}

.length { font-variant-numeric: tabular-nums }

@media (width < 50rem) {
  li { grid-template-columns: auto auto 1fr }
  li :global(.summary) { justify-content: end }
  .miniature { grid-area: 2 / 1 / 3 / -1 }
}
