.pot {
  --tagine-width: clamp(5rem, 14vw, 9rem);
  display: grid;
  grid-template-columns: auto minmax(0, 1fr);
  align-content: start;
  align-items: center;
  gap: 1rem 1.25rem;
  padding: 1.25rem;
}
.pot.is-own { border-color: var(--primary); box-shadow: 0 0 0 1px var(--primary) }
.pot.free { align-content: center; border: 1px dashed var(--input); border-radius: 1.25rem }
.about { display: grid; gap: .4rem }
.pot > *, .about > h3, .about > p { margin: 0 }
.below { grid-column: 1 / -1; padding-top: 1rem; border-top: 1px solid var(--border) }
.alert { white-space: pre-line }
.fullness { color: var(--muted-foreground) }

.plates { display: flex; flex-wrap: wrap; gap: .35rem; margin-top: .3rem }
.plate { width: 1.5rem; height: 1.5rem; border: 1px dashed var(--input); border-radius: 50% }
.plate.is-taken {
  --food: light-dark(#8c7b68, #a3937f);
  border: 1px solid var(--food);
  background: var(--food);
  box-shadow: inset 0 0 0 3px var(--card);
}
.plate.is-own { --food: var(--primary-text) }
