.editor { display: grid; grid-template-columns: minmax(0, 1fr); gap: 1.25rem; align-items: start }
.card { max-width: none; padding: 1rem }

@media (min-width: 56rem) {
  .editor { grid-template-columns: minmax(0, 1fr) 27rem }
}

/* This leaves room on a phone for a heat's eight tiles. */
@media (max-width: 32rem) {
  h1 { font-size: 1.2rem }
  hgroup p { font-size: .8rem }
}
