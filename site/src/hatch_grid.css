[data-shade] { print-color-adjust: exact }
[data-shade=best] { --shade: light-dark(#8fd0be, #17604f) }
[data-shade=good] { --shade: light-dark(#d3ece3, #223f38) }
[data-shade=fair] { --shade: light-dark(#fbe6b4, #544213) }
[data-shade=poor] { --shade: light-dark(#f5a783, #83391a) }
[data-shade=worst] { --shade: #b8372a; --on-shade: white }

.hatch-grid { max-height: 80vh; border: 0 }
.hatch-grid :global(td) { padding: 2px; border: 0 }
.hatch-grid :global(th:not(:first-child)) { text-align: center }
.flock { display: grid; padding-inline-end: .6rem }

/* It wraps, so that a repaired machine's column is no wider than the rest. */
.repaired { display: block; width: 0; min-width: 100%; font-size: .75rem; font-weight: normal; white-space: normal }

.square { display: grid; place-content: center; min-width: 5rem; height: 3.9rem; border-radius: 8px; background: var(--shade, var(--secondary)); color: var(--on-shade, inherit); text-align: center; text-decoration: none }
a.square:hover { box-shadow: inset 0 0 0 2px var(--foreground) }
.square b { font-size: 1.2rem; font-variant-numeric: tabular-nums }
.square small { color: inherit }
.untried { border: 1px dashed var(--border); background: none; color: var(--muted-foreground) }

.scale { display: flex; flex-wrap: wrap; justify-content: end; gap: .25rem 1rem; color: var(--muted-foreground); font-size: .8125rem }
.scale span { display: flex; align-items: center; gap: .4rem }
.scale i { width: 1.5rem; height: .75rem; border-radius: 3px; background: var(--shade) }

/* A phone gets smaller squares, so that more incubators fit. */
@media (width < 48rem) {
  .hatch-grid :global(th) { padding-inline: 2px; font-size: .75rem }
  .flock { width: 6.25rem; font-size: .8125rem; white-space: normal; overflow-wrap: anywhere }
  .square { min-width: 3.5rem }
  .square b { font-size: .9375rem }
  .flock small, .square small { font-size: .75rem }
}
