.finding { display: grid; align-content: start; align-self: stretch; gap: .5rem; background: var(--eggshell) }
.finding :is(h2, h3) { display: flex; align-items: center; gap: .5rem; font-size: 1rem }
.answer { font-size: 1.5rem; font-weight: 650; line-height: 1.3 }
.finding > * { margin: 0 }
.finding ul { display: grid; gap: .6rem; padding: 0; list-style: none }
.finding li { display: flex; flex-wrap: wrap; justify-content: space-between; gap: .1rem 1rem; margin: 0; padding-top: .6rem; border-top: 1px solid var(--border) }
.finding small { flex-basis: 100% }
.finding h3 { margin-top: .5rem }
.finding > button { justify-self: start }
