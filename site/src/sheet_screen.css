.history { margin: 0; padding: 0 .3rem; list-style: none }
.history li { position: relative; display: grid; gap: .2rem; margin: 0; padding: 0 0 1.25rem 1.25rem; border-inline-start: 2px solid var(--border) }
.history li:last-child { border-color: transparent }
.history li::before { content: ""; position: absolute; inset: 4px auto auto -6px; width: 10px; height: 10px; border-radius: 50%; background: var(--primary) }
.history h3 { font-size: 1rem }
.history li > * { margin: 0 }
