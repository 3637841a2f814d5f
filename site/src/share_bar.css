.share { display: grid; grid-template-columns: 1fr auto; gap: .3rem 1rem; align-items: end }
.rail { grid-column: 1 / -1; height: .55rem; border-radius: 1rem; background: var(--border); overflow: hidden }
.fill { height: 100%; background: var(--gold) }
.fill.is-good { background: var(--right) }
