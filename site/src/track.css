/* Sizes are in ems, so that the big screen can scale all of this by its font size. */
.track {
  display: grid;
  grid-template-columns: minmax(0, 1fr);
  gap: 1em;
  padding: 0 0 1em;
  overflow: hidden;
  border: 0;
  border-radius: var(--track-radius, 1.25rem);
  background: repeating-linear-gradient(100deg, #14532f 0 5em, #175c35 5em 10em);
  color: #fff;
  print-color-adjust: exact;
}

.bunting { display: flex; gap: .35em }
.bunting i { flex: 1 0 1.9em; height: 2em; background: var(--house); clip-path: polygon(0 0, 100% 0, 50% 100%) }

hgroup, .lane, .legend { padding-inline: 1.75em }
h1 { font-size: 2.6em; line-height: 1.1; overflow-wrap: anywhere }
h2 { margin: 0; font-size: 1.4em; font-weight: 800; line-height: 1.2; overflow-wrap: anywhere }
p { margin: 0; color: #d3ebdb; font-size: .875em }
hgroup p { font-size: 1.05em }

ol { display: grid; margin: 0; padding: 0; border-top: 2px solid #fff6; background: #0003; list-style: none }

.lane {
  display: grid;
  grid-template: "rank team run total" / auto 11.5em 1fr 6em;
  align-items: center;
  gap: .4em 1em;
  padding-block: .75em;
  border-bottom: 2px solid #fff6;
}

.rank { grid-area: rank; font-size: 1.2em }
.team { grid-area: team }
.run { grid-area: run; display: grid; gap: .25em }
.total { grid-area: total; font-size: 2.4em; font-weight: 800; font-variant-numeric: tabular-nums; line-height: 1; text-align: end }

.bar { display: flex; height: 1.6em; border-inline-start: .4em solid var(--house) }
.places, .bonus { background-color: var(--house, #a9c4b3) }
.bonus { background-image: repeating-linear-gradient(120deg, #fff9 0 .3em, transparent .3em .6em) }
.bar .bonus { border-radius: 0 1em 1em 0 }

.legend { display: flex; flex-wrap: wrap; gap: .25em 1.5em; font-size: 1em }
.legend span { font-size: .875em }
.legend i { display: inline-block; width: 1.6em; height: .8em; margin-inline-end: .5em; border-radius: .2em }

@media (prefers-reduced-motion: no-preference) {
  .bar i { transition: width .8s ease-out }
}

/* The lanes share their columns, so every bar starts after the longest name. */
@media (width > 44rem) {
  ol { grid-template-columns: auto fit-content(30%) 1fr auto; column-gap: 1.25em }
  .lane { grid-column: 1 / -1; grid-template-columns: subgrid; column-gap: 1.25em }
}

@media (width <= 44rem) {
  hgroup, .lane, .legend { padding-inline: 1em }
  h1 { font-size: 1.9em }
  .lane { grid-template: "rank team total" "run run run" / auto 1fr auto; column-gap: .75em }
  .bar { height: 1em }
  .total { font-size: 2em }
}
