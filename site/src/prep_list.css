.cards { display: grid; grid-template-columns: repeat(auto-fill, minmax(min(21rem, 100%), 1fr)); gap: 1rem }
.tools { --gap: .75rem; margin-block-start: .5rem }
.tools h2 { margin-inline-end: auto }
.tools input[type=search] { flex: 1 1 9rem; width: auto }

@media (width > 48rem) { .tools input[type=search] { flex: 0 1 12rem } }
@media print { .tools, .cards :global(button) { display: none } }
