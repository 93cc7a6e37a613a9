.notice { border-color: var(--saffron); overflow-wrap: anywhere }
.notice > * { margin: 0 }
.description { white-space: pre-line }
ul { margin-block: .25rem 0 }
