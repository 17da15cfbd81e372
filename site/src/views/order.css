/* The data table gives a column's heading to its th as aria-label, and to each td as data-label. */

.buy { display: grid; grid-template-columns: minmax(0, 1fr); gap: 0.2rem }

.purchase { display: flex; flex-wrap: wrap; align-items: center; gap: 0.2rem 0.5rem }
.purchase strong { font-variant-numeric: tabular-nums }
.choice span { display: block; white-space: normal; overflow-wrap: anywhere }

/* A select can't wrap a long name, so the name is text that lies over a blank select. */
@media screen {
  .choice { position: relative; flex: 1 1 7rem; max-width: 18rem }
  .choice span { position: relative; padding: 0.4rem 1.8rem 0.4rem 0.65rem; text-align: start; pointer-events: none }
  .choice select { position: absolute; width: 100%; height: 100%; min-height: 0; text-indent: -1000rem }
  .choice option { text-indent: 0 }
}

/* A figure wraps only if it's too long for its place, and is never cut off. */
.digits, .purchase strong { white-space: normal; overflow-wrap: anywhere }
.panel :global(td .verdict) { min-width: 0 }

@media print {
  .choice select { display: none }
  .panel :global(tr > :is([aria-label="Actions"], [data-label="Actions"])) { display: none }
}

/* In a wide window and on paper, the columns are side by side. */
@media (width >= 78rem), print {
  .digits { display: inline-block; width: max-content; max-width: 6rem }
  .purchase strong { min-width: 3.6em; text-align: end }
  .panel :global(td .verdict) { min-width: 9.5rem }
  .panel :global(tr > :not(:first-child, :last-child)) { padding-inline: 0.4rem }
  .panel :global(tr > :is([aria-label="Breaks even"], [data-label="Breaks even"])) { padding-inline-start: 1.5rem }
}

@media screen and (width >= 78rem) {
  .buy { min-width: 11.5rem }
}

/* Up to 48rem the table draws its own cards. In between, each line takes two rows and labels its own
   figures, and the headings are left only to sort by. */
@media screen and (48rem < width < 78rem) {
  .panel :global(:is(table, thead, tbody)) { display: block }
  .panel :global(tr) { position: relative; display: flex; flex-wrap: wrap; align-items: center; border-bottom: 1px solid var(--border) }
  .panel :global(tr > *) { min-width: 0; height: auto; padding: 0; border: 0; box-shadow: none; text-align: start }
  .panel :global(thead tr::before) { content: "Sort by"; margin-inline-end: 1rem; font-size: 0.8rem; font-weight: 600 }
  .panel :global(th button) { flex-direction: row; margin-inline: 0; padding-inline: 0.1rem }

  .panel :global(tr:has(.link)) { display: grid; grid-template-columns: repeat(5, minmax(0, 1fr)); align-items: start; gap: 0.6rem 1rem; padding: 0.75rem 0 }
  .panel :global(td:not(:first-child, :last-child)::before) { content: attr(data-label); display: block; color: var(--muted-foreground); font-size: 0.8rem }
  .panel :global(td[data-label="Buy"]) { grid-area: 1 / 2 / auto / span 2 }
  .panel :global(td[data-label="Breaks even"]) { grid-area: 1 / 4 / auto / span 2; padding-inline-end: 3rem }
  .panel :global(td[data-label="Actions"]) { position: absolute; inset: 0.5rem 0 auto auto }
}
