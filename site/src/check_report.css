.report { display: grid; gap: 1.25rem 2.5rem; align-items: start }
.report:has(.example) { grid-template-columns: repeat(auto-fit, minmax(min(100%, 24rem), 1fr)) }
.verdicts, .example { display: grid; gap: .7rem; min-width: 0 }
.headline { font: 700 1.6rem/1.3 var(--font-question) }

.gauge { height: .65rem; border-radius: 1rem; background: var(--gold); overflow: hidden }
.gauge div { height: 100%; background: var(--right) }

.outcomes { display: grid; margin-inline: -.6rem }
.outcome { display: flex; align-items: center; gap: .6rem; width: 100%; padding: .35rem .6rem; border-radius: .4rem; text-align: start }
.outcome::before { content: ""; flex: none; width: .6rem; height: .6rem; border-radius: 50%; background: var(--gold) }
.outcome.is-usable::before { background: var(--right) }
.outcome:hover { background: var(--muted) }
.outcome[aria-pressed=true] { background: color-mix(in srgb, var(--primary) 14%, transparent) }
.reason { flex: 1 }

.stepper { display: flex; align-items: center; gap: .25rem }
.stepper:dir(rtl) :global(svg) { scale: -1 1 }
