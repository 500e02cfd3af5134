.findings { display: grid; grid-template-columns: auto 1fr; gap: 0.5rem 0.75rem; margin: 0; padding: 0 }
li { display: grid; grid-column: span 2; grid-template-columns: subgrid; align-items: baseline; margin: 0 }
li .badge { justify-self: start }
p { margin: 0; overflow-wrap: anywhere }
.summary { display: flex; flex-wrap: wrap; gap: 0.25rem }
