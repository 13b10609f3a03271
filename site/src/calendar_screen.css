.timeline { overflow: hidden; border: 1px solid var(--border); border-radius: var(--radius) }
.sheet { --names: 13rem; position: relative; padding: 3.25rem 0 .5rem }

/* The days are columns that run down behind every row. */
.days { position: absolute; inset: 0 0 0 var(--names); display: flex }
.days > div { flex: 1 1 0; min-width: 0; padding-top: .4rem; text-align: center; font-size: .75rem }
.days small { display: block; color: var(--muted-foreground) }
.days b { display: block; font-weight: 500 }
.days .weekend { background: var(--muted) }
.days .today { background: var(--selected); color: var(--primary-text) }
.days .today b { font-weight: 800 }

.sheet h2 { position: relative; margin: .5rem 0 0; border-top: 1px solid var(--border); font-size: 1rem }
.sheet h2:first-of-type { margin-top: 0 }
.sheet h2 code { display: inline-block; padding: .5rem .875rem .125rem; color: var(--muted-foreground) }

.booking { position: relative; display: grid; grid-template-columns: var(--names) minmax(0, 1fr); align-items: center }
.who { display: grid; padding: .25rem .875rem }
.who :global(a) { color: inherit; font-weight: 600; text-decoration: none }
.who small { color: var(--muted-foreground) }

.bar {
  display: block;
  overflow: hidden;
  padding-block: .3rem;
  border: 1px solid transparent;
  border-radius: 7px;
  background: var(--primary);
  color: var(--primary-foreground);
  font-size: .8125rem;
  text-decoration: none;
  text-indent: .5rem;
  text-overflow: ellipsis;
  white-space: nowrap;
}
.bar.finished { background: var(--accent); color: var(--foreground) }
.bar.proposed { border: 1px dashed var(--primary-text); background: var(--background); color: var(--primary-text) }
.bar.from-before { border-start-start-radius: 0; border-end-start-radius: 0 }
.bar.goes-on { border-start-end-radius: 0; border-end-end-radius: 0 }

/* A phone fits the whole month, with each name above its bar and only the Mondays numbered. */
@media (max-width: 56rem) {
  .sheet { --names: 0rem; min-width: 0; padding-top: 2rem }
  .days small, .days > :not(.monday) b { display: none }
  .days b { white-space: nowrap }
  .booking { grid-template-columns: minmax(0, 1fr); padding-bottom: .25rem }
  .who { display: flex; flex-wrap: wrap; align-items: baseline; gap: 0 .5rem }
}
