.welcome { display: grid; grid-template-columns: 1fr 24rem; gap: 1.75rem 4rem; align-items: center; margin-top: 3vh }
.door { grid-row: span 2 }
h1 { font: 700 clamp(1.7rem, 4vw, 2.4rem)/1.25 var(--font-question) }
hgroup p { margin-top: 1rem; font-size: 1.1rem }

.demonstration { display: grid; grid-template-columns: auto 1fr; gap: .9rem 2rem; align-items: center }
.sum { font: 1.2rem var(--font-question) }
.verdict { display: flex; align-items: center; gap: .5rem; color: var(--wrong) }
.verdict.is-usable { color: var(--right) }

@media (width < 54rem) {
  .welcome { grid-template-columns: 1fr; margin-top: 0 }
  .door { grid-row: auto }
}
