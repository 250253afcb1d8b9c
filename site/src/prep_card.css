.prep { display: flex; flex-direction: column; gap: .625rem; overflow-wrap: anywhere; break-inside: avoid }
.prep > *, .prep p { margin-block: 0 }
header { display: flex; flex-wrap: nowrap; align-items: start; justify-content: space-between; gap: 1rem }
h3 { font-size: 1.2rem; margin-block-end: .25rem }
h3 button { margin-block: -.5rem; margin-inline-start: .125rem; vertical-align: middle; color: var(--muted-foreground) }
.sources, .takes, .slack, .note, summary { font-size: .875rem }
.note { white-space: pre-line; padding-inline-start: .625rem; border-inline-start: 2px solid var(--border) }
.surplus { font-weight: 600 }
.clear-lost { align-self: start }
.claim { width: 100%; min-height: 2.5rem }

.verdicts { flex: none; display: flex; gap: .375rem }
.verdict {
  flex: none; display: grid; justify-items: center; align-content: center;
  min-width: 4.25rem; height: 3.375rem; padding-inline: .5rem; border-radius: var(--radius);
  font-size: .8125rem; line-height: 1.1;
  color: var(--tone); background: color-mix(in oklab, var(--tone) 10%, transparent);
}
.verdict strong { font-size: 1.625rem }
.verdict :global(svg) { width: 1.5rem; height: 1.625rem }
.needed { --tone: var(--primary-text) }
.verdict.warning { --tone: var(--warning) }
.waiting { max-width: 8rem; height: auto; min-height: 3.375rem; padding-block: .375rem; text-align: center }
.covered { --tone: var(--made) }

.batches { display: grid; gap: .5rem; padding: 0; list-style: none }
.prep > .batches, details { padding-block: .625rem 0; border-block: 1px solid var(--border); border-block-end: 0 }
details .batches { margin-block: .5rem 0 }
summary { padding-block: 0; color: var(--muted-foreground) }
