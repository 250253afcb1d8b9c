.batch { display: flex; flex-wrap: wrap; align-items: center; justify-content: end; gap: .25rem }
.batch > div { flex: 1 1 var(--about-width, 7rem); min-width: 0 }
.batch small { display: block; color: var(--muted-foreground) }
.batch:has(.doubt) { --about-width: 100% }
.doubt { margin: 0; font-size: .875rem }

@media (pointer: coarse) { button { min-height: 2.5rem } }
