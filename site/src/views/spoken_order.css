.phrase { border-bottom: 3px solid var(--tone, var(--input)); overflow-wrap: anywhere }
.fixed { --gap: 0.5rem 1rem; margin: 0; padding: 0; list-style: none }
.fixed li { margin: 0 }
