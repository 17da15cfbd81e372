.verdict { display: grid; gap: 0.2rem; min-width: 10rem; text-align: start; line-height: 1.25 }
.verdict small { color: var(--muted-foreground); font-weight: 400 }

.life { display: flex; height: 6px; overflow: hidden; border-radius: 3px; background: var(--saved); print-color-adjust: exact }
.life span { background: var(--owed); box-shadow: 2px 0 var(--paper) }
