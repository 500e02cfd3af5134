.editor { display: grid; grid-template-columns: minmax(0, 1fr); gap: 1.25rem; margin: 0; padding: 0 }
.picker { display: grid; grid-template-columns: minmax(0, 1fr) auto; align-items: center; gap: 1rem }
.language-tabs { flex-wrap: wrap; row-gap: 0 }
.scrolls { overflow-x: auto }
.lanes { display: grid; gap: 3px; min-width: calc(var(--actions) * var(--action-width, 5rem)) }
.work { display: grid; grid-template-columns: minmax(0, 1fr); align-items: start; gap: 1.25rem }

@media (width < 44rem) {
  .picker { grid-template-columns: 1fr; justify-items: start }
}

@media (width >= 64rem) {
  .work { grid-template-columns: minmax(0, 1fr) 24rem }
}

/* Where there's room, the timeline stays in sight while the figures below it are changed. */
@media (width >= 64rem) and (height >= 48rem) {
  .preview { position: sticky; top: 0; z-index: 5; box-shadow: 0 6px 16px -12px black }
  .work :global(td) { scroll-margin-top: 13rem }
}
