.to-do { border-inline-start: .3rem solid var(--gold); padding-bottom: .5rem }
.what { min-width: 0; overflow-wrap: anywhere }
.what small { display: block }
button { flex: none }
