.uses { display: grid; gap: .25rem }
.use, .user { display: grid; grid-template-columns: 1fr 8.5rem; align-items: center; gap: .75rem; min-height: 2.5rem }
.user { grid-template-columns: 1fr 10rem }
.use :global(.field-error), .user :global(.field-error) { grid-column: 1 / -1 }
.remove { margin-inline-end: auto }
