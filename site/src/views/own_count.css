.own-count { font-weight: 400; white-space: normal; overflow-wrap: anywhere }

.count { display: grid; grid-template-columns: 8rem auto; align-items: end; gap: 0.4rem }
.count button { grid-area: 1 / 2; align-self: end }
.count input { width: 100%; min-width: 0 }
.count :global(.field-error) { grid-column: 1 / -1; width: 0; min-width: 100%; margin: 0 }
