@import "stet/look";

/* The build works out the page's colors from this one. Green, amber and red are left for statuses. */
@palette { color: #3b46c4 }

:root {
  --radius: 10px;
}

h1, h2, h3, p, li, dd, code { overflow-wrap: anywhere }

.me { display: flex; align-items: center; gap: .5rem; color: inherit; text-decoration: none }

/* Settings and their values */
code { padding: 0; background: none; font-size: .8125rem }
code.value {
  padding: .05rem .4rem;
  border-radius: 5px;
  background: var(--secondary);
  font-weight: 600;
}

/* The board */
.two-lines { display: grid; gap: .125rem; padding-block: .3rem; justify-items: start }
.two-lines small { color: var(--muted-foreground) }
.two-lines a { font-weight: 600 }
.clash-count { display: inline-flex; align-items: center; gap: .35rem; font-weight: 500 }
.needing-me {
  padding: .875rem 1.125rem;
  border-radius: var(--radius);
  background: var(--warning-soft);
}
.needing-me h2 { margin: 0 0 .25rem; font-size: 1rem }
.needing-me ul { margin: 0; padding: 0; list-style: none }
.needing-me a { font-weight: 600 }

/* One experiment */
.with-side { display: grid; grid-template-columns: minmax(0, 1fr) 21rem; gap: 2.5rem; align-items: start }
.with-side > aside { order: 1 }
.written { white-space: pre-wrap }
.facts { display: grid; gap: .5rem; margin: 0 }
.facts > div { display: grid; grid-template-columns: 4.5rem 1fr }
.facts dt { color: var(--muted-foreground); font-weight: 400 }
.facts dd { margin: 0 }
.history { display: grid; gap: 1rem; margin: 0; padding: 0; list-style: none }
.history > li { display: grid; grid-template-columns: auto 1fr; gap: .75rem; margin: 0 }
.history p { margin: .35rem 0 0 }
.history small { margin-inline-start: .5rem; color: var(--muted-foreground) }
.history blockquote {
  margin: .4rem 0 0;
  padding: .5rem .75rem;
  border: 0;
  border-radius: var(--radius);
  background: var(--muted);
  color: inherit;
}
.differences { margin: .25rem 0 0; padding: 0; list-style: none; color: var(--muted-foreground) }
.differences ins { color: var(--foreground); text-decoration: none }
form.comment { display: grid; gap: .5rem; max-width: none }
form.comment button { justify-self: end }

@media (max-width: 56rem) {
  .with-side { grid-template-columns: minmax(0, 1fr); gap: 1.5rem }
  .with-side > aside { order: 0 }
}

/* Signing in */
.sign-in { width: 100%; max-width: 24rem; margin-inline: auto }
.signed-out { visibility: hidden }
.sign-in-again { width: 26rem; border: 0; background: none; box-shadow: none }
.sign-in-again[open] { display: grid; gap: 1rem }
.sign-in-again > .row { order: -1 }
.sign-in-again::backdrop { background: var(--background) }
fieldset[name=code] { display: contents }
