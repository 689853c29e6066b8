.tray-fields { display: grid; grid-template-columns: repeat(2, minmax(0, 1fr)); gap: 1rem }
.remark { grid-column: 1 / -1 }
.count input { height: 3.25rem; font-size: 1.5rem; font-weight: 600; font-variant-numeric: tabular-nums }
.preview { align-self: stretch; place-content: center stretch; background: var(--eggshell) }
