.effects { display: grid; gap: .25rem; margin: 0; padding: 0; list-style: none; overflow-wrap: anywhere }
li { margin: 0; color: var(--muted-foreground) }
li.more { color: var(--primary-text) }
strong { color: var(--foreground); font-weight: 500; margin-inline-end: .25rem }
