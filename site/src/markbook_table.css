.marks { display: grid; padding-block: .3rem; line-height: 1.35; text-decoration: none }
a.marks > :first-child { text-decoration: underline }
.on-time { color: var(--foreground) }
.markbook :global(thead th) { padding-block: .3rem }
/* A heading has a line break before its due time. On a phone, each cell repeats its heading. */
.markbook :global(thead th), .markbook :global(td::before) { min-width: 9rem; white-space: pre-line }
