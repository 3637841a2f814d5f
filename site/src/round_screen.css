.round { width: 100%; max-width: 44rem; margin-inline: auto }
.round h1, .facts { overflow-wrap: anywhere }
.round h2 { margin-top: 1rem }
.track { display: flex; gap: .3rem }
.track span { flex: 1; height: .45rem; border-radius: 1rem; background: var(--border) }
.track .current { background: var(--primary) }
.track .is-right { background: var(--right) }
.track .is-wrong { background: var(--wrong) }

.results { display: grid; justify-items: center; gap: .6rem; padding: 2rem 1rem; text-align: center }
.results .row { justify-content: center; margin-top: .75rem }
.medal { display: grid; place-items: center; width: 4rem; height: 4rem; border-radius: 50%; background: var(--gold); color: #4a3500 }
.medal :global(svg) { width: 2.2rem; height: 2.2rem }
.score { font: 700 2.4rem/1.2 var(--font-question) }
