.narrations { display: grid; grid-template-columns: auto 1fr; gap: 0.25rem 1.25rem; margin: 0; padding: 0 }
li { display: grid; grid-column: span 2; grid-template-columns: subgrid; margin: 0; overflow-wrap: anywhere }
