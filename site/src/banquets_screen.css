.banquets { display: grid; gap: .75rem; padding: 0; list-style: none }
.banquets li { position: relative; display: flex; flex-wrap: wrap; align-items: center; gap: .75rem 1.25rem; margin: 0 }
.banquets li:hover { border-color: var(--primary) }

.day { display: grid; justify-items: center; width: 3.5rem; padding-block: .375rem; line-height: 1.15; border-radius: var(--radius); color: var(--primary-text); background: color-mix(in oklab, var(--primary) 10%, transparent) }
.day span { font-size: .75rem; text-transform: uppercase; letter-spacing: .06em }
.day strong { font-size: 1.625rem }

.about { flex: 1 1 13rem; min-width: 0; overflow-wrap: anywhere }
.about a { color: inherit; text-decoration: none }
.about a::after { content: ""; position: absolute; inset: 0 }

.progress { display: flex; flex-flow: row-reverse wrap; align-items: center; gap: .75rem }
.progress .badge { font-size: .9375rem; padding: .25rem .75rem; white-space: normal }
