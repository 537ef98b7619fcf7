/* Spread across the page, these would read as a heading over each column of classes. */
.figures { max-width: 26rem; padding: .75rem 1rem; gap: .5rem; border-radius: var(--radius); background: var(--muted) }
.figures > div { padding: 0; border: 0 }

.classes { display: grid; grid-template-columns: repeat(auto-fill, minmax(min(100%, 19rem), 1fr)); gap: 1rem }
.card { --gap: .6rem; align-content: start }
.card header { margin: 0 }
progress { width: 100% }
.buttons { display: grid; flex: none; gap: .375rem }

/* A heat's number comes last, so its name mustn't be cut short. */
.next { white-space: normal; overflow-wrap: anywhere }
