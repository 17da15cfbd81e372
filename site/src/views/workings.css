.workings { display: grid; grid-template-columns: repeat(auto-fit, minmax(min(100%, 19rem), 1fr)); gap: 1.5rem 2.5rem; break-inside: avoid }
section { display: grid; align-content: start; gap: 0.6rem }

.sums { display: grid; grid-template-columns: 1fr auto; gap: 0; margin: 0 }
.sums > * { margin: 0; padding: 0.35rem 0; border-bottom: 1px solid var(--border); font: inherit }
.sums dd { font-variant-numeric: tabular-nums; text-align: end }

.rack div { display: flex; flex-wrap: wrap; gap: 2px; margin-bottom: 0.3rem; print-color-adjust: exact }
.rack span {
  width: 22px;
  height: 8px;
  border-radius: 2px;
  background: radial-gradient(circle at 17px 50%, var(--paper) 1.2px, #0000 1.8px) var(--input);
}
.rack.new span { background-color: var(--foreground) }
