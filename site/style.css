@import "stet/look";

/* The color is a copper pan's. */
@palette { color: #a8481c; gray: warm }

:root {
  --font-heading: "Iowan Old Style", Charter, Georgia, serif;
  --made: light-dark(#2b6e43, #6cc48a);
  --claimed: light-dark(#e3a527, #e8b64c);
  --unstarted: color-mix(in oklab, var(--foreground) 13%, var(--card));
}

.sign-in { width: 100%; max-width: 24rem; margin-inline: auto }
.sign-in hgroup svg { width: 2.5rem; height: 2.5rem; color: var(--primary-text) }
.signed-out { visibility: hidden }
.sign-in-again { width: 26rem; border: 0; background: none; box-shadow: none }
.sign-in-again[open] { display: grid; gap: 1rem }
.sign-in-again > .row { order: -1 }
.sign-in-again::backdrop { background: var(--background) }
fieldset[name=code] { display: contents }
.short-form { max-width: 30rem }
form:not([aria-busy]) .busy-note { display: none }
