/* The link covers its whole row, so that it's easy to hit on a phone. */
li { position: relative }
.event-link { color: inherit; font-weight: 600; text-decoration: none }
.event-link::after { content: ""; position: absolute; inset: 0 }
li:hover .event-link { text-decoration: underline }
