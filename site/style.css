@import "stet/look";

/* The build works out the page's colors from this one. Green, amber and red are left for statuses. */
@palette { color: #3b46c4 }

:root {
  --radius: 10px;
}

h1, h2, h3, p, li, dd, code { overflow-wrap: anywhere }

.me { display: flex; align-items: center; gap: .5rem; color: inherit; text-decoration: none }

/* Settings and their values */
.assignment code, .two-lines code { padding: 0; background: none; font-size: .8125rem }
code.value, .assignment code.value, .two-lines code.value {
  padding: .05rem .4rem;
  border-radius: 5px;
  background: var(--muted);
  font-weight: 600;
}

/* The board */
.two-lines { display: grid; gap: .125rem; padding-block: .3rem; justify-items: start }
.two-lines small { color: var(--muted-foreground) }
.two-lines a { font-weight: 600 }
.clash-count { display: inline-flex; align-items: center; gap: .35rem; font-weight: 500 }
.needing-me {
  padding: .875rem 1.125rem;
  border-radius: var(--radius);
  background: var(--warning-soft);
}
.needing-me h2 { margin: 0 0 .25rem; font-size: 1rem }
.needing-me ul { margin: 0; padding: 0; list-style: none }
.needing-me a { font-weight: 600 }

/* Signing in */
.sign-in { width: 100%; max-width: 24rem; margin-inline: auto }
.signed-out { visibility: hidden }
.sign-in-again { width: 26rem; border: 0; background: none; box-shadow: none }
.sign-in-again[open] { display: grid; gap: 1rem }
.sign-in-again > .row { order: -1 }
.sign-in-again::backdrop { background: var(--background) }
fieldset[name=code] { display: contents }
