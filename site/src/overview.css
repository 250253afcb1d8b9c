.stats { grid-template-columns: repeat(4, auto); gap: 1rem }

.menus { display: flex; gap: .5rem; padding: 0; list-style: none; overflow-x: auto }
.menus li { flex: 1 0 auto; margin: 0; padding: .5rem .75rem; border-radius: var(--radius); background: var(--muted) }
.menus p { margin: 0 }

@media (width > 48rem), print { .menus { flex-wrap: wrap } }
