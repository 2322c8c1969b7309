.cost-panels { display: grid; grid-template-columns: repeat(auto-fit, minmax(min(26rem, 100%), 1fr)); gap: 1.5rem }
em { color: var(--air); font-style: normal }

.part-boxes { background: #b98a50 }
.part-postage { background: #2f8f8b }
.part-air_postage { background: repeating-linear-gradient(-45deg, #e8732a 0 4px, #f6a56c 4px 7px) }
.part-filler { background: #f2c14e }
.part-oversize { background: #8a5aa8 }

.cost-bar { display: flex; min-width: 10rem; height: 1.4rem; border-radius: 4px; overflow: hidden }
.key { display: inline-flex; align-items: center; gap: 0.5rem }
.key i { width: 0.8rem; height: 0.8rem; border-radius: 3px }

.figures { display: grid; gap: 0.5rem; margin: 0; padding: 0; list-style: none; font-variant-numeric: tabular-nums }
.figures li { display: flex; align-items: center; justify-content: space-between; gap: 0.6rem; margin: 0 }
.figures b { min-width: 4.2rem; font-weight: 600; text-align: end }
.figures small { min-width: 4.2rem; color: var(--muted-foreground); text-align: end }

.sizes { min-width: 3.5rem }
.track { flex: 1 }
.track span { display: block; height: 0.8rem; border-radius: 3px; background: var(--accent) }
.current .track span { background: #2f8f8b }

.zones dt { overflow-wrap: anywhere }
