.controls { --gap: 0.75rem 1.5rem }

.headroom { display: flex; align-items: center; gap: 0.75rem; white-space: nowrap }
.headroom output { display: inline-block; min-width: 2.6em; font-weight: 700 }
.headroom input { width: 10rem }

.purchase { display: flex; align-items: center; gap: 0.5rem }
.purchase strong { min-width: 3.6em; text-align: end; font-variant-numeric: tabular-nums }
.purchase select { width: 10.5rem; text-overflow: ellipsis }
