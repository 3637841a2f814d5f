.part { display: grid; gap: 1rem; outline: none }
.checked { display: grid; gap: .3rem; align-content: start; min-width: 0 }
.checked:has(.problem) :is(input, textarea) { border-color: var(--wrong) }
.formula:dir(ltr) { font-family: var(--font-mono, ui-monospace, monospace) }
.add { justify-self: start }

.blank-row { display: grid; grid-template-columns: 1fr auto 1fr auto 1fr auto; gap: .6rem; align-items: baseline }
.blank-row div { min-width: 0 }
.blank-row input { width: 100% }
.blank-row .remove { align-self: start }
.answer-row { display: grid; grid-template-columns: 3fr minmax(0, 1fr); gap: 1rem }

.mistake-row { display: grid; grid-template-columns: 1fr 1.2fr auto; gap: .6rem; align-items: start }
.mistake-row textarea { min-height: 0 }
.mistake-row .remove { margin-top: 1.6rem }

@media (width < 40rem) {
  .mistake-row { grid-template-columns: 1fr auto }
  .mistake-row .remove { grid-area: 1 / 2 }
}
