.to-prepare { margin: 0; font: 700 2rem/1.1 var(--font-heading) }
.diners { display: grid; gap: .5rem; margin-top: .75rem; padding: 0 }
.diners li { display: grid; grid-template-columns: 2.25rem minmax(0, 1fr); margin: 0; overflow-wrap: anywhere }
.mark { margin: 0; font-weight: 700 }
.note {
  display: flex;
  align-items: center;
  gap: .5rem;
  margin-top: .25rem;
  padding: .35rem .6rem;
  border-radius: .5rem;
  background: color-mix(in srgb, var(--saffron) 22%, transparent);
  white-space: pre-line;
}
.line ol { display: grid; gap: .75rem; margin: 0 }
.line li { margin: 0; overflow-wrap: anywhere }
.line p:not(.note) { margin: 0 }
