form { max-width: none }
.question { display: grid; grid-template-columns: minmax(0, 1fr); gap: 1.25rem; padding: clamp(1rem, 4vw, 1.75rem); overflow-wrap: anywhere }
.wording { font: 1.4rem/1.7 var(--font-question); outline: none }

/* A stacked fraction can't wrap, so a wide one scrolls. */
.wording, .explanation { overflow-x: auto }
.choices { display: grid; grid-template-columns: repeat(auto-fit, minmax(min(100%, 15rem), 1fr)); gap: .65rem }

/* The radio button is invisible and covers its choice. */
.pick { position: relative; display: flex; align-items: stretch; width: auto }
.pick input { position: absolute; inset: 0; z-index: 1; width: 100%; height: 100%; margin: 0; border-radius: 0; opacity: 0; cursor: pointer }
.pick:hover { --tone: var(--muted-foreground) }
.pick:has(:checked) { --tone: var(--primary-text) }
.pick:has(:focus-visible) { border-radius: .65rem; outline: 2px solid var(--ring); outline-offset: 2px }

.explanation { --mark: var(--wrong); display: grid; grid-template-columns: minmax(0, 1fr); gap: .4rem; padding: .85rem 1rem; border-radius: .65rem; background: color-mix(in srgb, var(--mark) 8%, var(--card)); font-size: 1rem }
.explanation.is-right { --mark: var(--right) }
.explanation strong { color: var(--mark) }
