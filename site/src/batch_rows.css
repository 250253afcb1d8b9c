.batch { display: flex; flex-wrap: wrap; align-items: center; justify-content: end; gap: .25rem }
.batch > div { flex: 1 1 7rem; min-width: 0 }
.batch small { display: block; color: var(--muted-foreground) }
.batch :global(svg) { color: var(--made) }
