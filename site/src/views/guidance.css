.hint { margin: 0; padding: 0.5rem 1rem; border-radius: var(--radius); background: var(--selected) }

.method { padding: 0.75rem clamp(0.9rem, 2.5vw, 1.5rem); break-inside: avoid }
dl { display: grid; grid-template-columns: repeat(auto-fit, minmax(14rem, 1fr)); align-items: start; gap: 1rem 2rem; font-size: 0.82rem }
dl > div { display: block }
dt { color: var(--foreground); font-weight: 700 }
dd { margin: 0; color: var(--muted-foreground) }

/* A long rule gets a row of its own, since it would tower over the short ones beside it. */
.long { grid-column: 1 / -1 }
