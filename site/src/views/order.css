.controls { --gap: 0.75rem 1.5rem }

.controls > * { align-self: center }
.headroom { display: flex; align-items: center; gap: 0.75rem; white-space: nowrap }
.headroom output { display: inline-block; min-width: 2.6em; font-weight: 700 }
.headroom input { width: 10rem }

.buy { display: grid; gap: 0.2rem }

.purchase { display: flex; align-items: center; gap: 0.5rem }
.purchase strong { min-width: 3.6em; text-align: end; font-variant-numeric: tabular-nums }
.purchase select { width: 10.5rem; min-width: 0; text-overflow: ellipsis }
.purchase .printed { display: none }

/* A select cuts a long name short, and on paper nobody can open it. */
@media print {
  .purchase strong { flex: none; white-space: nowrap }
  .purchase select { display: none }
  .purchase .printed { display: block; white-space: normal; overflow-wrap: anywhere }
}

/* Between a phone's cards and a wide window, two columns make way for the break-even date. */
@media screen and (40rem < width < 68rem) {
  .panel :global(tr > :is(:nth-child(3), :nth-child(4))) { display: none }
}

@media screen and (max-width: 54rem) {
  .purchase select { width: 8rem }
}

@media screen and (width > 40rem) {
  .panel :global(tr > :nth-child(6)) { padding-inline-start: clamp(0.25rem, 8vw - 3.6rem, 3rem) }
}

@media (max-width: 40rem) {
  .purchase strong { min-width: 0 }
}
