/* The status has a line of its own, or the ring below would shift whenever it wrapped. */
@media (width < 60rem) {
  .tool-row { column-gap: 0.35rem }
  output { flex-basis: 100% }
}
