.pairing { display: grid; grid-template-columns: 12rem 1fr; gap: .5rem 1rem; align-items: center; padding-block: .4rem }
.pairing h3 { margin: 0; font-size: 1rem }
.bars { display: grid; grid-template-columns: fit-content(30%) 1fr 3.5rem 7rem; gap: .25rem .75rem; align-items: center; font-variant-numeric: tabular-nums }
.bars b { text-align: end }
.bars svg { width: 100%; height: 1.1rem; border-radius: 4px; background: var(--secondary) }
.first { fill: var(--chart-1) }
.second { fill: var(--yolk) }

@media (width < 48rem) {
  .pairing { grid-template-columns: 1fr }
  .bars { grid-template-columns: fit-content(30%) 1fr 3.5rem }
  .bars small { display: none }
}
