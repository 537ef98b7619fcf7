@import "stet/look";

/* The build works out the page's colors from this one. `stet doc PAGE-PARTS.look` has the other settings, and the classes. */
@palette { color: #17663d; gray: warm }

:root {
  --radius: .75rem;
  --font-size: 1rem;
  --font-heading: ui-rounded, "Arial Rounded MT Bold", var(--font-sans);
}

h1 { font-weight: 800 }

.house-red { --house: #e03a3a }
.house-orange { --house: #f5821f }
.house-yellow { --house: #f2bd0d }
.house-green { --house: #35ad55 }
.house-teal { --house: #14b3b0 }
.house-blue { --house: #337df0 }
.house-purple { --house: #9359e6 }
.house-pink { --house: #ef62a8 }

.house-tag::before {
  content: "";
  display: inline-block;
  width: .95em;
  height: .8em;
  margin-inline-end: .35em;
  background: var(--house);
  clip-path: polygon(0 0, 100% 50%, 0 100%);
  print-color-adjust: exact;
}

.stats { grid-template-columns: repeat(3, minmax(0, 1fr)); margin-block-end: .75rem }
.columns:has(> .wide) { display: flex; flex-wrap: wrap }
.columns > .wide { flex: 2 1 30rem }
.columns > .wide ~ * { flex: 1 1 16rem }
small.success, small.warning { font-weight: 600 }
small.success { color: var(--primary-text) }

.list > li { align-items: center }
.points { flex: none; font-weight: 700; font-variant-numeric: tabular-nums }
.points.spare { color: var(--muted-foreground); font-weight: 400; text-decoration: line-through }
a.quiet { color: inherit; font-weight: 600; text-decoration: none }
a.quiet:hover { text-decoration: underline }

.centered { max-width: none; text-align: center }
.short-form { max-width: 26rem }

.masthead { margin-block-start: 6vh; color: var(--primary-text); font-size: 1.3rem; font-weight: 800 }
.sign-in { width: 100%; max-width: 24rem; margin-inline: auto }
.signed-out { visibility: hidden }
/* The notices move into the top dialog, and a refusal may name a child. */
.sign-in-again #notices { visibility: hidden }
.sign-in-again { width: 26rem; border: 0; background: none; box-shadow: none }
.sign-in-again[open] { display: grid; gap: 1rem }
.sign-in-again > .row { order: -1 }
.sign-in-again::backdrop { background: var(--background) }
