.brand { --tagine-width: 2rem; font-family: var(--font-heading); font-size: 1.2rem }
.doorway { padding-top: clamp(1.5rem, 9vh, 6rem) }
