.action-dialog { width: min(42rem, 100vw - 2rem); max-width: none }
.fields { display: grid; grid-template-columns: repeat(auto-fit, minmax(8rem, 1fr)); gap: 0.75rem }
.scenes { display: grid; grid-template-columns: repeat(5, 1fr); gap: 0.5rem }
.scenes button { height: auto; padding: 0.25rem 0; border-radius: 8px; background: var(--wash) }
.scenes [aria-pressed="true"] { box-shadow: 0 0 0 3px var(--ring) }
.required { display: grid; gap: 0.35rem }

@media (width < 36rem) {
  .scenes { grid-template-columns: repeat(4, 1fr) }
}
