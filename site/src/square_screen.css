.timeline { display: flex; flex-wrap: wrap; gap: 1.5rem .5rem; padding: 0; list-style: none }
.timeline li { display: grid; align-content: start; gap: .25rem; flex: 1 0 3.5rem; max-width: 6rem; margin: 0; text-align: center }

/* It's flipped so that the bar rises from the bottom. */
.timeline li > svg { width: 100%; height: 11rem; border-radius: 6px; background: var(--secondary); fill: var(--yolk); scale: 1 -1 }
.timeline .set-aside > svg { fill: var(--muted-foreground); opacity: .5 }
.repair { display: grid; place-content: center; height: 11rem; border: 2px dashed var(--primary); border-radius: 6px; color: var(--primary) }
