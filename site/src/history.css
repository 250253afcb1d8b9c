.history > li { align-items: baseline; gap: 0 1.5rem; flex-wrap: wrap }
.when { flex: 0 0 10.5rem; font-size: .875rem }
.what { flex: 1 1 18rem; display: grid; gap: .125rem; min-width: 0; overflow-wrap: anywhere }
.what :global(.effects) { display: flex; flex-wrap: wrap; gap: 0 1.25rem; font-size: .875rem }
.what > * { margin-block: 0 }
.reason { font-size: .875rem; font-style: italic }

.latest { display: flex; align-items: start; gap: .75rem; padding: .75rem 1rem; border-radius: var(--radius); background: color-mix(in oklab, var(--claimed) 14%, var(--background)) }
.latest > :global(svg) { flex: none; margin-block-start: .2rem; color: var(--primary-text) }
