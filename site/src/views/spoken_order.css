.phrase { border-bottom: 3px solid var(--tone, var(--input)); overflow-wrap: anywhere }
