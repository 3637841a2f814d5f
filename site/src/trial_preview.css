.preview { display: grid; gap: .45rem; padding: 1rem; border: 1px solid var(--border); border-radius: .65rem; overflow-x: auto }
.numbers { font-size: .85rem }
.wording { padding-bottom: .35rem; font: 1.1rem/1.6 var(--font-question); overflow-wrap: anywhere }
.solution { padding-top: .35rem }

.working {
  display: flex; flex-wrap: wrap; align-items: center; gap: .25rem 1rem; padding: .4rem .75rem;
  border: 1px solid var(--tone, var(--border)); border-radius: .5rem;
  background: color-mix(in srgb, var(--tone, var(--card)) 8%, var(--card));
}
.is-answer { --tone: var(--right) }
.at-fault { --tone: var(--wrong) }
p.at-fault { color: var(--wrong) }
.label { flex: 1 1 9rem; font-size: .9rem; font-weight: 600 }
.label small { display: block; font-weight: 400 }
.sum { font-family: var(--font-question) }
