.filters { justify-content: space-between }
.filters input { flex: 0 1 16rem }
.topics { display: flex; gap: .4rem; max-width: 100%; padding: 2px; overflow-x: auto }
.topics button { flex: none; border-radius: 2rem }
.topics [aria-pressed=true] { border-color: var(--primary); background: var(--primary); color: var(--primary-foreground) }

.offers { display: grid; grid-template-columns: repeat(auto-fill, minmax(min(100%, 19rem), 1fr)); gap: 1.25rem }
.offer { display: grid; grid-template: 1fr auto auto / minmax(0, 1fr); gap: 0; padding: 0; overflow: hidden; overflow-wrap: anywhere }
.sample { display: grid; grid-template-columns: minmax(0, 1fr); align-items: center; overflow-x: auto; min-height: 8.5rem; padding: 1.25rem; border-bottom: 1px solid var(--border); font: 1.1rem/1.6 var(--font-question) }
.about { display: grid; gap: .2rem; padding: 1rem 1.25rem 0 }
.actions { padding: .75rem 1.25rem 1.1rem }

@media (width < 40rem) { .filters input { flex: 1 1 100% } }
