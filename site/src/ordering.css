.dishes {
  display: grid;
  grid-template-columns: repeat(auto-fill, minmax(min(19rem, 100%), 1fr));
  gap: 1rem;
  padding: 0;
}
.dishes li { display: grid; align-content: space-between; gap: 1rem; margin: 0 }
.portions { display: flex; flex-wrap: wrap; align-items: center; gap: .6rem }
.portions select { width: auto }
.own { color: var(--primary-text) }
.end { gap: 0 }
.end :global(button.ghost) { padding-inline: .5rem }
