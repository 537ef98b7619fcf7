.editor { display: grid; grid-template-columns: minmax(0, 1fr); gap: 1.25rem; align-items: start }
.card { max-width: none; padding: 1rem }

@media (min-width: 56rem) {
  .editor { grid-template-columns: minmax(0, 1fr) 27rem }
}
