.frame { min-width: 0 }
.zoomed { overflow: auto hidden; padding-bottom: 2px }

.scrubber {
  position: relative;
  cursor: ew-resize;
  touch-action: pan-y pinch-zoom;
  user-select: none;
}

.playhead {
  position: absolute;
  inset-block: 0;
  width: 2px;
  margin-left: -1px;
  background: var(--foreground);
  pointer-events: none;
}

.zoom > :global(*) { position: static; display: flex; flex-direction: row }
