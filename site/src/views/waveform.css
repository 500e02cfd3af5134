input[type="range"] { flex: 1 1 7rem; width: auto; min-width: 0 }
.time { min-width: 4.5rem; font-variant-numeric: tabular-nums }
.waveform { height: 5.5rem; border-radius: 5px; background: var(--muted) }
.phrases { position: absolute; inset: 0; overflow: clip }

.region {
  position: absolute;
  inset-block: 0;
  overflow: hidden;
  border-inline: 1px solid var(--tone, var(--input));
  background: color-mix(in oklab, var(--tone, var(--input)) 22%, transparent);
  font-size: 0.75rem;
  font-weight: 600;
  text-indent: 0.25rem;
  text-overflow: ellipsis;
  white-space: nowrap;
}

.chosen { box-shadow: inset 0 0 0 2px var(--tone, var(--input)) }

svg[preserveAspectRatio="none"] {
  position: absolute;
  bottom: 0.25rem;
  height: 4rem;
  fill: var(--muted-foreground);
}
