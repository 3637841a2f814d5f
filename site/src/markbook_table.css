.marks { display: grid; padding-block: .3rem; line-height: 1.35; text-decoration: none }
a.marks > :first-child { text-decoration: underline }
.on-time { color: var(--foreground) }
.markbook :global(thead th) { min-width: 9rem; white-space: normal }
