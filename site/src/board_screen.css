.medals { display: flex; flex-wrap: wrap; gap: 0 1rem; font-size: .875rem; font-weight: 400 }

.rules { --column-width: 15rem; --gap: 1rem; align-items: stretch }
.rules .card { --gap: .5rem; align-content: start }
.rules h3 { display: flex; align-items: center; gap: .5rem; color: var(--primary-text) }

.big-screen { --track-radius: 0; display: grid; min-height: 100dvh; font-size: max(1rem, min(1.75vw, 2.8vh)) }
.big-screen:has(:global(.lane:nth-child(6))) { font-size: max(.75rem, min(1.75vw, 1.9vh)) }
.big-screen :global(.track) { grid-template-rows: auto auto 1fr auto }
