.controls, .shared-key, .leaf { width: 100%; max-width: 50rem; margin-inline: auto }
.leaf { padding: clamp(1rem, 5vw, 2.5rem) }
ol { display: grid; gap: 1.4rem; margin: 1.5rem 0 0; padding-inline-start: 2.25rem; font-family: var(--font-question) }
ol:dir(rtl) { list-style-type: arabic-indic }
li { margin: 0; break-inside: avoid }
li::marker { font-weight: 700 }
.options { display: grid; grid-template-columns: repeat(auto-fit, minmax(9rem, 1fr)); gap: .4rem 1rem; align-items: center; margin-top: .5rem }
.key ol { grid-template-columns: repeat(auto-fill, minmax(9rem, 1fr)); gap: .8rem 2.5rem; align-items: center }

@media print {
  .controls, .shared-key { display: none }
  .leaf { padding: 0; border: 0; box-shadow: none; break-inside: auto }
  .key { break-before: page }
}
