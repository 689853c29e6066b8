.finding { display: grid; align-content: start; align-self: stretch; gap: .5rem; background: var(--eggshell) }
.finding h2 { display: flex; align-items: center; gap: .5rem; font-size: 1rem }
.answer { font-size: 1.5rem; font-weight: 650; line-height: 1.3 }
