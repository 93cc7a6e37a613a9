.note { max-width: 38rem; gap: .75rem }
