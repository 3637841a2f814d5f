.editor { max-width: none }
.editor > footer { position: sticky; bottom: 0; z-index: 2; justify-content: end; padding-block: .7rem; border-top: 1px solid var(--border); background: var(--background) }
.workbench { display: grid; grid-template-columns: minmax(0, 1.1fr) minmax(0, 1fr); gap: 1.5rem; align-items: start }

@media (width < 60rem) {
  .workbench { grid-template-columns: minmax(0, 1fr) }
  .editor > footer { position: static }
}
