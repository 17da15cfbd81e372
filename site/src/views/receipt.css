.receipt {
  --tooth: 14px;
  display: flex;
  flex-direction: column;
  gap: 0.9rem;
  padding: 1.5rem 1.5rem 2.1rem;
  background: var(--paper);
  font-family: var(--font-receipt);
  font-size: 0.85rem;
  text-align: center;
  /* This tears the bottom edge, like a till roll's. */
  mask: conic-gradient(from -45deg at bottom, #0000, #000 1deg 89deg, #0000 90deg) 50% / var(--tooth) 100%;
}

h2 {
  font: 700 1rem var(--font-receipt);
  letter-spacing: 0.25em;
  text-transform: uppercase;
}

.basis, .sunk { color: var(--muted-foreground); font-size: 0.72rem; text-wrap: balance }
.basis { margin: -0.6rem 0 0 }
.losing, .unpriced, .sunk { margin: 0 }

dl { display: grid; gap: 0.35rem; margin: 0 }
dl > div { display: flex; flex-wrap: wrap; align-items: baseline; column-gap: 1rem }
dt { color: inherit; font: inherit }
dd { margin: 0 0 0 auto; overflow-wrap: anywhere }
.ruled { margin-top: 0.35rem; padding-top: 0.7rem; border-top: 1px dashed var(--input) }
.total { font-size: 1.3rem; font-weight: 700 }
.excess { font-weight: 700 }

.stamp {
  margin: auto;
  padding: 0.45rem 1.1rem;
  border: 4px double;
  border-radius: 8px;
  font-size: 1.15rem;
  font-weight: 700;
  line-height: 1.3;
  text-transform: uppercase;
  rotate: -3deg;
}

.stamp small { display: block; color: inherit; font-size: 0.65rem; letter-spacing: 0.08em }
