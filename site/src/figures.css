.hatched { --fate: var(--yolk) }
.unhatched { --fate: light-dark(#4f6b73, #7fa3ad) }
.broken { --fate: #d1493a }
.infertile { --fate: light-dark(#d9d3c4, #55514a) }

.egg-tray { width: 100% }
.egg-tray path { fill: var(--fate) }
.egg-bar { display: flex; gap: 2px; min-width: 6rem; height: .75rem; border-radius: 1rem; overflow: hidden }
.egg-bar span { background: var(--fate); print-color-adjust: exact }

.fates { display: flex; flex-wrap: wrap; gap: .25rem 1rem; margin: 0; padding: 0; list-style: none; font-size: .875rem }
.fates i { display: inline-block; width: .65rem; height: .75rem; margin-inline-end: .35rem; border-radius: 50%; background: var(--fate); print-color-adjust: exact }

.rates { display: flex; flex-wrap: wrap; gap: .5rem 1.5rem; margin: 0 }
.rates dt { color: var(--muted-foreground); font-size: .8125rem }
.rates dd { margin: 0; font-size: 1.5rem; font-weight: 650; font-variant-numeric: tabular-nums }
