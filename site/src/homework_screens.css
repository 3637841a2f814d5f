h1, .makers { overflow-wrap: anywhere }
.mistake { align-items: start }
.round { width: 100%; max-width: 44rem; margin-inline: auto }
.round h2 { margin-top: 1rem }
