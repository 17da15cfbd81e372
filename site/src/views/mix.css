.mix { display: flex; gap: 1px; width: 100%; min-width: 8rem; height: 10px; overflow: hidden; border-radius: 3px }
.mix, .key { print-color-adjust: exact }

.legend { display: flex; flex-wrap: wrap; gap: 0.2rem 0.9rem; color: var(--muted-foreground); font-size: 0.78rem }
.key { display: inline-flex; align-items: center; gap: 0.35rem }
.key span { width: 10px; height: 10px; border-radius: 2px }

.source-coal { background: light-dark(#3d3733, #756c65) }
.source-gas { background: #b08a6a }
.source-biomass { background: #8a9a3b }
.source-solar { background: #f0c040 }
.source-geothermal { background: #d9707a }
.source-hydro { background: #3f83c4 }
.source-nuclear { background: #9a7fd0 }
.source-wind { background: #8fd0dc }
