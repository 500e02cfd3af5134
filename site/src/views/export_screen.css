select { width: auto; margin-right: 0.5rem; font-weight: 600 }
.file { --code-max-height: 22rem; margin: 0; padding: 0 }
