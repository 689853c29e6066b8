.new-listing { display: flex; flex-flow: row wrap; align-items: end; gap: .75rem; max-width: none; background: var(--eggshell) }
.new-listing > :global(div) { flex: 1 1 9rem }
.new-listing > button { align-self: end }
