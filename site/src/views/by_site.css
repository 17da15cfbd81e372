.sites { display: grid; grid-template-columns: repeat(auto-fill, minmax(min(100%, 15rem), 1fr)); gap: 1rem }

.site {
  display: flex;
  flex-direction: column;
  gap: 0.5rem;
  padding: 1rem;
  border: 1px solid var(--border);
  border-radius: var(--radius);
  overflow-wrap: anywhere;
  break-inside: avoid;
}

.outcome { font-size: 1.05rem; font-weight: 700 }
.outcome.muted { margin: auto; padding: 1rem 0; font: inherit }

dl { display: grid; grid-template-columns: auto 1fr; gap: 0.1rem 1rem; margin: 0; font-size: 0.85rem }
dt { color: var(--muted-foreground); font: inherit }
dd { margin: 0; font-variant-numeric: tabular-nums; text-align: end }
