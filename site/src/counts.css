.stepper { display: grid; grid-template-columns: auto 5.5rem auto; gap: .375rem; flex: none }
.stepper input { text-align: center; font-size: 1.125rem; font-weight: 600 }

.counts-form { display: grid; gap: 1.5rem 2.5rem; align-items: start; max-width: none }
.counts strong { font-size: 1.0625rem }
.counts .ghost { margin-block: -.5rem; vertical-align: middle; color: var(--muted-foreground) }
.hint { font-size: .875rem }
.total { font-size: 1.375rem; font-weight: 600 }

@media (width > 56rem) {
  .counts-form { grid-template-columns: minmax(0, 3fr) minmax(0, 2fr) }
  .preview { position: sticky; top: 5rem }
}
