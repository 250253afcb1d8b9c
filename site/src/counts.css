.counts-form { display: grid; gap: 1.5rem 2.5rem; align-items: start; max-width: none }
.counts { margin: 0; padding: 0; list-style: none }
.counts li {
  display: grid; grid-template-columns: minmax(0, 1fr) auto 4.75rem auto; align-items: center; gap: .125rem .375rem;
  margin: 0; padding-block: .75rem; border-block-end: 1px solid var(--border);
}
.menu-name { display: flex; align-items: center; gap: .25rem; font-size: 1.0625rem; overflow-wrap: anywhere }
.menu-name button { flex: none; color: var(--muted-foreground) }
.room, .counts :global(.field-error) { order: 1; grid-column: 1 / -1; margin: 0 }
.room, .hint { font-size: .875rem }

/* Its parts are cells of the row, so that a message about the count can span the row. */
.stepper { display: contents }
.stepper input { text-align: center; font-size: 1.125rem; font-weight: 600 }
.total { font-size: 1.375rem; font-weight: 600 }

@media (width > 56rem) {
  .counts-form { grid-template-columns: minmax(0, 3fr) minmax(0, 2fr) }
  .preview { position: sticky; top: 5rem }
}
