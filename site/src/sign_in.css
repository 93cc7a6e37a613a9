.sign-in { width: 100%; max-width: 23rem; margin-inline: auto }
.sign-in hgroup { text-align: center }
.sign-in form button, .sign-in form a { width: 100%; text-align: center }
.arch {
  display: flex;
  align-items: end;
  justify-content: center;
  gap: .25rem;
  height: 14rem;
  padding: 0 1.5rem .5rem;
  border-radius: 11.5rem 11.5rem var(--radius) var(--radius);
}

.sign-in-again { width: 26rem; border: 0; background: none; box-shadow: none }
.sign-in-again[open] { display: grid; gap: 1rem }
.sign-in-again > .row { order: -1 }
.sign-in-again::backdrop { background: var(--background) }
