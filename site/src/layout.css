.brand { --tagine-width: 2rem; font-family: var(--font-heading); font-size: 1.2rem }
