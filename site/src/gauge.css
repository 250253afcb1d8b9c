.gauge, .legend { --fill: var(--unstarted) }
.made { --fill: var(--made) }
.claimed { --fill: var(--claimed) }

.gauge { position: relative; display: flex; margin-block-start: .25rem; height: .875rem; background: var(--fill); print-color-adjust: exact }
.gauge .made, .gauge .claimed { background: var(--fill); transition: width .3s }
.cells { position: absolute; inset: 0; background-image: linear-gradient(to left, var(--card) 3px, transparent 3px) }
.mark { position: absolute; inset-block: -.25rem; width: 2px; margin-inline-start: -2px; border-radius: 1px; background: var(--foreground) }

.legend { display: flex; flex-wrap: wrap; gap: 0 .875rem; margin: 0; padding: 0; list-style: none; font-size: .875rem }
.legend li { margin: 0 }
.legend li::before { content: ""; display: inline-block; width: .625rem; height: .625rem; margin-inline-end: .375rem; border-radius: 2px; background: var(--fill) }
