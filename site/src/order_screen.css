/* This leaves room on a phone for a heat's eight tiles. */
@media (max-width: 32rem) {
  h1 { font-size: 1.2rem }
  hgroup p { font-size: .8rem }
}
