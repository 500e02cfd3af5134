.player { display: grid; grid-template-columns: minmax(0, 1fr); gap: 1rem; scroll-margin: 20rem }
.intro { margin: 0 0 -0.25rem }
.screens { display: grid; grid-template-columns: 1fr 1fr; gap: 0.5rem 1.25rem }
.monitor { display: grid; grid-row: span 2; grid-template: subgrid / minmax(0, 1fr); min-width: 0 }
select { width: auto; max-width: 100%; font-weight: 600 }
.clock { color: var(--muted-foreground); font-variant-numeric: tabular-nums }
input[type="range"] { flex: 1 1 7rem; width: auto; min-width: 0 }
.pace-hint { flex: 0 1 14rem; line-height: 1.25 }

@media (width < 44rem) {
  .screens { column-gap: 0.5rem }
  .monitor .row { --gap: 0.25rem }
  .monitor .row > * { min-height: 2rem }
  select { width: 100% }
  .monitor .row > .clock { width: 100%; min-height: 0; font-size: 0.8rem }
  .pace-hint { flex: 1 1 9rem }
}
