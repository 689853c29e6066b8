.new-repair { display: flex; flex-flow: row wrap; align-items: end; gap: .75rem; max-width: none; background: var(--eggshell) }
.new-repair > :global(div:nth-child(2)) { flex: 1 1 14rem }
.new-repair > button { align-self: end }
.repairs p { margin: 0 }
