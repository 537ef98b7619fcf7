.events {
  display: grid;
  grid-template-columns: repeat(auto-fill, minmax(min(100%, 19rem), 1fr));
  gap: .6rem;
  padding: 0;
  list-style: none;
}

.card { display: flex; align-items: center; gap: .75rem; margin: 0; padding: .75rem 1rem }
.card > div { display: grid; flex: 1; overflow-wrap: anywhere }
.needs-judge { border-color: #e3ac12; background: color-mix(in srgb, #fbd34d 14%, var(--card)) }

/* The link covers its whole card, so that it's easy to hit on a phone. */
li { position: relative }
.event-link { color: inherit; font-weight: 600; text-decoration: none }
.event-link::after { content: ""; position: absolute; inset: 0 }
li:hover .event-link { text-decoration: underline }
