.words { white-space: pre-line }

/* Each of these is one unit, so that an Arabic formula runs from right to left around it. */
.math, .digits, sup { unicode-bidi: isolate }

.stacked { position: relative; display: inline-grid; margin-inline: .12em; font-size: .88em; line-height: 1.2; text-align: center; white-space: nowrap; vertical-align: middle }
.top, .bottom { padding-inline: .18em }
.bottom { border-top: max(1px, .06em) solid }
