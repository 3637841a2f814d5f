.one-field { display: flex; flex-flow: row wrap; gap: .6rem; align-items: start }
.one-field > :global(div) { flex: 1 1 11rem }
.one-field > button { margin-top: 1.65rem }
.list { overflow-wrap: anywhere }
.list:empty { display: none }
