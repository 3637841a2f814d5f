.to-do { border-inline-start: .3rem solid var(--gold); padding-bottom: .5rem }
.what { min-width: 0; overflow-wrap: anywhere }
.what, .what small { white-space: normal }
.why { display: block }
button { flex: none }
