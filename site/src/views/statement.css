.summary { display: grid; grid-template-columns: minmax(0, 1fr); gap: 1.25rem; break-inside: avoid }

@media (min-width: 46rem), print {
  .summary { grid-template-columns: 21rem minmax(0, 1fr) }
}

/* The chart stretches to the bill's height, and this panel is never split. */
@media print {
  .summary > .panel { display: flex }
}
