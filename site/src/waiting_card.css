.request { border-color: var(--primary) }
ol { display: grid; gap: .75rem; margin: 0 }
li { margin: 0 }
li > p, li > .alert { margin: .4rem 0 0 }
.alert { display: flex; flex-wrap: wrap; align-items: center; justify-content: space-between; gap: .5rem 1rem }
