.line-sheet { width: min(54rem, 100vw); max-width: none }
.contents { display: grid; grid-template-columns: minmax(0, 1fr); gap: 1.6rem }

header { display: flex; align-items: start; justify-content: space-between; gap: 1rem; overflow-wrap: anywhere }

.lead { display: flex; flex-wrap: wrap; align-items: start; gap: 1rem 2.5rem }
.settings { display: flex; flex-wrap: wrap; align-items: start; gap: 1rem 1.5rem }
.conclusion { flex: 1 1 18rem }
.conclusion strong { display: block; font-size: 1.2rem }
.printed { display: none }

@media print {
  .contents { display: block }
  .contents > :global(* + *) { margin-top: 1.6rem }

  /* On paper, what's typed and not set would pass for what the figures were worked from. */
  .settings { display: none }
  .printed { display: block; margin: 0 }
  .printed :global(.switch) { color: inherit; font-size: inherit }
}
