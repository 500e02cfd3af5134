.storyboard { display: grid; grid-template-columns: minmax(0, 1fr); align-items: start; gap: 1.25rem }
.stack { gap: 1.25rem }
.action { display: flex; flex: 1; align-items: center; gap: 0.25rem; min-width: 0 }
.thumbnail { flex: none; width: 7.5rem; margin-right: 0.75rem; border-radius: 8px; background: var(--wash) }
.about { display: flex; flex: 1; flex-wrap: wrap; gap: 0.15rem 0.6rem; overflow-wrap: anywhere }
.required { display: flex; align-items: center; gap: 0.35rem; width: 100% }

@media (width >= 56rem) {
  .storyboard { grid-template-columns: 21rem minmax(0, 1fr) }
}

@media (width < 36rem) {
  .thumbnail { width: 3.5rem; margin-right: 0.25rem }
}
