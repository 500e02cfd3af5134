.braid {
  display: grid;
  grid-template-columns: 6rem 1fr;
  align-items: center;
  padding-right: 2px;
}

.crowded { --lane-labels: none; --narration-height: 1rem }
.braid > :global(:not(strong)) { grid-column: 2 }
strong { grid-column: 1; padding-right: 0.5rem; font-size: 0.85rem; overflow-wrap: anywhere }

.strand {
  position: relative;
  display: flex;
  flex-direction: column;
  gap: 3px;
  cursor: ew-resize;
  touch-action: pan-y pinch-zoom;
  user-select: none;
}

.strand.second { flex-direction: column-reverse }

.playhead {
  position: absolute;
  inset-block: 0;
  width: 2px;
  margin-left: -1px;
  background: var(--foreground);
  pointer-events: none;
}

svg { display: block; width: 100%; height: 3.5rem; overflow: visible }
.ribbon { fill: var(--tone); opacity: 0.35 }
.thread { fill: none; stroke: var(--foreground); stroke-width: 2; vector-effect: non-scaling-stroke }

@media (width < 44rem) {
  .braid { grid-template-columns: auto 1fr }
  strong { max-width: 5rem; font-size: 0.75rem }
}

@media (prefers-reduced-motion: no-preference) {
  .ribbon { transition: d 0.4s }
}
