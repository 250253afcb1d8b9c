.prep { display: flex; flex-direction: column; gap: .75rem; overflow-wrap: anywhere }
header { display: flex; align-items: start; justify-content: space-between; gap: 1rem }
h3 { font-size: 1.2rem; margin-block-end: .25rem }
h3 button { margin-block: -.5rem; margin-inline-start: .125rem; vertical-align: middle; color: var(--muted-foreground) }
.sources, .slack, .note { font-size: .875rem }
.note { white-space: pre-line; padding-inline-start: .625rem; border-inline-start: 2px solid var(--border) }

.verdict { flex: none; display: grid; justify-items: center; align-content: center; min-width: 4.25rem; height: 3.75rem; padding-inline: .5rem; border-radius: var(--radius); font-size: .8125rem; line-height: 1.15; color: var(--tone); background: color-mix(in oklab, var(--tone) 10%, transparent) }
.verdict strong { font-size: 1.75rem }
.verdict :global(svg) { width: 1.5rem; height: 1.75rem }
.needed { --tone: var(--primary-text) }
.covered { --tone: var(--made) }

.surplus { font-weight: 500 }
.claim { width: 100%; min-height: 2.75rem }
.batches { display: grid; gap: .5rem; margin: 0; padding: 0; list-style: none }
details .batches { margin-block-start: .5rem }
summary { font-size: .875rem; color: var(--muted-foreground) }
