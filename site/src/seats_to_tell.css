.to-tell { border-color: var(--saffron); overflow-wrap: anywhere }
small { white-space: pre-line }
