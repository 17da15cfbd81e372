.comparisons { display: grid; grid-template-columns: repeat(auto-fit, minmax(min(100%, 19rem), 1fr)); gap: 1.5rem 2.5rem }
section { display: grid; align-content: start; gap: 0.5rem }

.option {
  display: grid;
  grid-template-columns: minmax(0, 1fr) 10rem;
  align-items: center;
  gap: 0.75rem;
  width: 100%;
  text-align: start;
  white-space: normal;
  break-inside: avoid;
}

button.option { padding: 0.65rem 0.8rem; border: 1px solid var(--input); border-radius: var(--radius) }
button.option[aria-pressed=true] { border-color: var(--foreground); box-shadow: inset 0 0 0 1px var(--foreground); background: var(--muted); color: inherit }
div.option + div.option { padding-top: 0.5rem; border-top: 1px solid var(--border) }

.cost { grid-column: 1 / -1; font-size: 0.85rem; font-weight: 400; overflow-wrap: anywhere }
.cost + .ranking { margin-top: -0.6rem }
.ranking { grid-column: 1 / -1; display: flex; flex-wrap: wrap; align-items: baseline; justify-content: space-between; gap: 0.2rem 0.75rem; font-size: 0.85rem }
.figure { color: var(--muted-foreground); font-weight: 400 }
.recommended { color: var(--saved); font-weight: 700 }
