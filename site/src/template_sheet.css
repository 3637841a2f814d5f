.template { display: grid; grid-template-columns: fit-content(35%) 1fr; gap: .65rem 1.5rem }
dt { color: var(--muted-foreground) }
dd { margin: 0; overflow-wrap: anywhere }
