@import "stet/look";

/* Newsprint, ink and sealing wax. */
@palette { color: #a3361f; gray: warm; buttons: ink }

:root { --radius: 6px; --font-size: 15px; --font-heading: "Iowan Old Style", Charter, "Bitstream Charter", Georgia, serif }

h1 { font-size: 2rem; font-weight: 700 }
h2 { font: 700 1.3rem/1.25 var(--font-heading) }
.shell > header { border-bottom: 3px double var(--foreground) }
.brand { font: 700 1.3rem var(--font-heading); white-space: nowrap }
.brand svg { background: var(--primary-text); color: var(--background) }
.account-link { overflow: hidden; max-width: 22vw; color: var(--muted-foreground); text-overflow: ellipsis; white-space: nowrap }
.waiting-count { margin-inline-start: 0.35rem }
.short-form { max-width: 28rem }

/* A main column, and a narrow one that goes below it on a phone. */
.with-aside { display: grid; grid-template-columns: minmax(0, 1fr); gap: 1.5rem; align-items: start }
.aside-first > aside { order: -1 }

@media (min-width: 56rem) {
  .with-aside { grid-template-columns: minmax(0, 1fr) 20rem }
  .aside-first > aside { order: 0 }
}

/* What a resident wrote. */
.words { margin: 0; padding: 0; border: 0; color: var(--foreground); font: 1.2rem/1.45 var(--font-heading); white-space: pre-line; overflow-wrap: anywhere }

.problem-icon { display: grid; flex: none; place-items: center; width: 2.75rem; height: 2.75rem; border-radius: 50%; background: var(--muted) }
.problem-icon svg { width: 1.35rem; height: 1.35rem }

/* Signing in. */
.sign-in { width: 100%; max-width: 24rem; margin-inline: auto }
.signed-out { visibility: hidden }
.sign-in-again { width: 26rem; border: 0; background: none; box-shadow: none }
.sign-in-again[open] { display: grid; gap: 1rem }
.sign-in-again > .row { order: -1 }
.sign-in-again::backdrop { background: var(--background) }
fieldset[name=code] { display: contents }
