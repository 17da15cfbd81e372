.headroom { display: flex; align-items: center; gap: 0.75rem; max-width: 100%; white-space: nowrap }
.headroom output { display: inline-block; min-width: 2.6em; font-weight: 700 }
.headroom input { width: 10rem; min-width: 0 }
