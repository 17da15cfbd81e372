.chart {
  display: grid;
  flex: 1;
  grid-template: minmax(14rem, 1fr) auto / auto minmax(0, 1fr);
  gap: 2.1rem 0.6rem;
  margin: 1.6rem 0 0;
  color: var(--muted-foreground);
  font-size: 0.78rem;
  font-variant-numeric: tabular-nums;
  break-inside: avoid;
}

.empty { margin: auto }
.levels { display: flex; flex-direction: column; justify-content: space-between; line-height: 0; text-align: end; white-space: nowrap }

.drawing { position: relative; cursor: crosshair; touch-action: pan-y }
.drawing:has(:focus-visible) { outline: 2px solid var(--ring); outline-offset: 2px }
svg, .year, .pole, .dot, .flag { position: absolute; pointer-events: none }

svg { width: 100%; height: 100%; overflow: visible }
line, polyline { vector-effect: non-scaling-stroke }
line { stroke: var(--border) }
line.zero { stroke: var(--muted-foreground) }
polygon { fill: currentColor; fill-opacity: 0.3 }
polyline { fill: none; stroke: var(--foreground); stroke-width: 2; stroke-linejoin: round }

.sketch { position: relative; height: 5rem; margin: 0.4rem 0 }
.sketch line:not(.zero) { display: none }

.year { top: 100%; padding: 0.3rem 0 0 0.2rem; border-left: 1px solid var(--input) }

.pole { inset-block: -0.5rem 0; border-left: 1px dashed var(--muted-foreground) }
.dot { width: 12px; height: 12px; border: 3px solid var(--foreground); border-radius: 50%; background: var(--paper); translate: -50% -50% }

.flag {
  bottom: calc(100% + 0.3rem);
  padding: 0.1rem 0.6rem;
  border: 1px solid var(--input);
  border-radius: 1rem;
  background: var(--paper);
  color: var(--foreground);
  font-weight: 600;
  white-space: nowrap;
}

figcaption { display: flex; flex-wrap: wrap; grid-column: 1 / -1; justify-content: center; gap: 0 1.25rem; font-size: inherit }
figcaption span::before { content: "■ "; opacity: 0.45 }
