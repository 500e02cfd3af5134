.play { min-width: 6.5rem }
