.editor { max-width: none }
.editor > footer { position: sticky; bottom: 0; z-index: 2; justify-content: end; padding-block: .7rem; border-top: 1px solid var(--border); background: var(--background) }
.workbench { display: grid; grid-template-columns: minmax(0, 1.1fr) minmax(0, 1fr); gap: 1.5rem; align-items: start }
.workbench aside { position: sticky; top: 4.25rem; max-height: calc(100dvh - 8.75rem); overflow-y: auto }

@media (width < 60rem) {
  .workbench { grid-template-columns: minmax(0, 1fr) }
  .editor > footer, .workbench aside { position: static; max-height: none }
}
