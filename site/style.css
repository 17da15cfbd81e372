@import "stet/look";

@palette { color: #14705c; gray: warm }

:root {
  --font-heading: "Iowan Old Style", "Palatino Linotype", Charter, Georgia, serif;
  --font-receipt: ui-monospace, "SF Mono", Menlo, Consolas, "DejaVu Sans Mono", monospace;
  --desk: light-dark(#ece7dc, #090908);
  --paper: var(--background);
  /* All through the page, rust is carbon that's added and green is carbon that's saved. */
  --owed: light-dark(#b0400f, #f59a68);
  --saved: light-dark(#0f6b57, #5fd0b0);
}

:root, body { background: var(--desk) }
:root:has(:modal) { overflow: hidden }

.page {
  display: grid;
  grid-template-columns: minmax(0, 1fr);
  gap: 1.25rem;
  max-width: 78rem;
  margin: 0 auto;
  padding: 1.75rem clamp(0.75rem, 3vw, 2rem) 4rem;
}

h1 { font-size: clamp(1.5rem, 4vw, 2.2rem) }

/* This stays in view, so that Undo is at hand wherever a change is made. */
.bar {
  position: sticky;
  top: 0;
  z-index: 5;
  display: flex;
  flex-wrap: wrap;
  align-items: center;
  justify-content: space-between;
  margin: -0.6rem 0;
  padding: 0.3rem 0;
  background: var(--desk);
}

.toolbar { --gap: 0 }

@media (max-width: 28rem) {
  .bar [role=tablist] { gap: 0.75rem }
  .toolbar > button { width: 1.95rem; min-width: 0; padding-inline: 0 }
}

.owed { color: var(--owed) }
.saved { color: var(--saved) }
.amount { font-weight: 600; font-variant-numeric: tabular-nums }

.panel {
  display: flex;
  flex-direction: column;
  gap: 1rem;
  min-width: 0;
  padding: clamp(0.9rem, 2.5vw, 1.5rem);
  border-radius: var(--radius);
  outline: none;
  background: var(--paper);
}

.panel > header { display: flex; flex-wrap: wrap; align-items: center; justify-content: space-between; gap: 0.75rem 1.5rem }
h2 { font-family: var(--font-heading); font-size: 1.45rem; letter-spacing: 0 }

.titled { display: grid; justify-items: start; overflow-wrap: anywhere }
.titled .link { font-weight: 600; text-align: start; text-decoration: underline; white-space: normal }
.titled small { color: var(--muted-foreground); font-weight: 400 }

.screen { display: grid; grid-template-columns: minmax(0, 1fr); gap: 1.25rem; margin: 0; padding: 0 }

.form-dialog { width: 38rem }
.form-dialog form { max-width: none }
legend { font-weight: 700 }
.fields { display: grid; grid-template-columns: repeat(auto-fit, minmax(8.5rem, 1fr)); align-items: start; gap: 0.6rem 0.75rem }
.fields input { width: 100%; min-width: 0 }
.fields > small { grid-column: 1 / -1; order: 1 }

@media print {
  :root { --desk: white; --background: white }
  .page { padding: 0; zoom: 0.66 }

  /* A table that runs over a page outgrows a grid or a flex box, and is then drawn under what follows.
     Only what's shorter than a page may avoid a break, or Chromium breaks it anywhere. */
  .page, .screen, .panel { display: block }
  .screen, .screen > * + * { margin-top: 1.25rem }
  .panel > * + * { margin-top: 1rem }
  tr { break-inside: avoid }
  h2, h3, hgroup, .panel > header { break-inside: avoid; break-after: avoid }

  .panel .wrap { overflow-wrap: anywhere }
  .bar, .page button:not(.link, .option, th button), input[type=range] { display: none }
}
