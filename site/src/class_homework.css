.buttons { display: inline-flex; gap: .5rem }
.picker :global(input) { width: 100% }
