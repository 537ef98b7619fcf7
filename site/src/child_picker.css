.filters { display: grid; grid-template-columns: minmax(0, 2fr) minmax(0, 3fr); gap: .5rem }

.tiles {
  display: grid;
  grid-auto-rows: max-content;
  grid-template-columns: repeat(auto-fill, minmax(12.5rem, 1fr));
  gap: .5rem;
  max-height: 68dvh;
  padding: 2px;
  overflow-y: auto;
}

.tile {
  display: flex;
  align-items: center;
  gap: .25rem;
  min-height: 3.75rem;
  padding: .4rem .5rem .4rem .9rem;
  border: 1px solid var(--border);
  border-radius: var(--radius);
  background: linear-gradient(90deg, var(--house) .4rem, transparent 0) var(--card);
  text-align: start;
  touch-action: manipulation;
}

.tile:hover { border-color: var(--house) }
.tile[aria-pressed=true] { border-color: var(--house); background-color: color-mix(in srgb, var(--house) 16%, var(--card)) }
.who { display: grid; flex: 1; line-height: 1.25; overflow-wrap: anywhere }
.who small { display: flex; flex-wrap: wrap; gap: 0 .5em; font-size: .8em }
.mark { flex: none; width: 2.4em; text-align: center }
.note { display: block; font-size: .72em; font-weight: 700; line-height: 1.15 }

@media (max-width: 56rem) {
  .tiles { grid-template-columns: repeat(auto-fill, minmax(9.75rem, 1fr)); max-height: 48dvh }
  .tile { font-size: .9rem }
}

/* A heat's tiles never scroll in a box of their own, and are two abreast on the narrowest phone. */
.one-heat { max-height: none }

@media (max-width: 32rem) {
  .stack { --gap: .5rem }
  .one-heat { grid-template-columns: repeat(2, minmax(0, 1fr)); gap: .375rem }
  .one-heat .tile { padding-block: .25rem }
  .one-heat small { flex-wrap: nowrap; overflow: hidden; white-space: nowrap }
  .one-heat small .muted { overflow: hidden; text-overflow: ellipsis }
}
