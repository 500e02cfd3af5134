.lane { position: relative }
.narration { height: var(--narration-height, 2.4rem) }
.actions { height: var(--actions-height, 1.9rem) }

.lane > div {
  position: absolute;
  inset-block: 0;
  display: flex;
  align-items: center;
  justify-content: center;
  gap: 0.2rem;
  overflow: hidden;
  border-radius: 5px;
  font-size: 0.75rem;
  line-height: 1.15;
}

@media (prefers-reduced-motion: no-preference) {
  .lane > div { transition: left 0.4s, width 0.4s }
}

.speech {
  background: var(--secondary);
  box-shadow: inset 0 -3px var(--tone, var(--input));
}

.speech span {
  display: var(--lane-labels, -webkit-box);
  overflow: hidden;
  margin: 0 0.3rem 3px;
  padding-top: 2px;
  text-align: center;
  -webkit-box-orient: vertical;
  -webkit-line-clamp: 2;
}

.cue { background: var(--tone); color: #10152b; font-weight: 600 }

.cue span {
  display: var(--lane-labels, block);
  overflow: hidden;
  text-overflow: ellipsis;
  white-space: nowrap;
}

.held { flex: none; width: 0.85rem; height: 0.85rem; stroke-width: 3 }
.still { background: color-mix(in oklab, var(--tone) 28%, transparent) }

.pause {
  background: repeating-linear-gradient(135deg, var(--pause) 0 4px, #8a5a00 4px 5.5px);
}

.ruler { height: 1.1rem; overflow: hidden; color: var(--muted-foreground); font-size: 0.7rem }

.ruler span {
  position: absolute;
  padding-left: 0.25rem;
  border-left: 1px solid var(--input);
  white-space: nowrap;
}

.legend {
  --hue: 250;
  display: flex;
  flex-wrap: wrap;
  gap: 0.25rem 1.25rem;
  margin: 0;
  padding: 0;
  color: var(--muted-foreground);
  font-size: 0.8rem;
}

.legend li { display: flex; align-items: center; gap: 0.4rem; margin: 0 }
.legend i { width: 1.3rem; height: 0.8rem; border-radius: 3px }
