.kept { display: grid; grid-template-columns: repeat(auto-fill, minmax(min(100%, 28rem), 1fr)); gap: 0.75rem; margin: 0; padding: 0 }

li {
  display: flex;
  flex-wrap: wrap;
  align-items: center;
  gap: 0.5rem 1.25rem;
  padding: 0.7rem 0.9rem;
  border: 1px dashed var(--input);
  border-radius: var(--radius);
  break-inside: avoid;
}

h3 { margin: 0.5rem 0 0 }
p { margin: 0; flex: 1 1 9rem; font-size: 0.85rem; overflow-wrap: anywhere }
.short { display: flex; flex-basis: 100%; align-items: center; gap: 0.4rem; font-weight: 600 }

@media print {
  h3 { margin: 1.5rem 0 1rem }
}
