@import "stet/look";

/* The build works out the page's colors from this one. Green, amber and red are left for statuses. */
@palette { color: #3b46c4 }

:root {
  --radius: 10px;

  /* The two sides of a clash. Red is for what they share. */
  --mine: light-dark(#8f9bf0, #5b68d6);
  --mine-soft: light-dark(#e3e7ff, #2a3068);
  --theirs: light-dark(#5fc4c0, #2a8f8b);
  --theirs-soft: light-dark(#d3f2f0, #14403e);
}

h1, h2, h3, p, li, dd, code { overflow-wrap: anywhere }

.me { display: flex; align-items: center; gap: .5rem; color: inherit; text-decoration: none }

@media (max-width: 64rem) {
  .me > span:last-child { display: none }
}
@media (min-width: 48.01rem) and (max-width: 64rem) {
  .shell > header nav svg { display: none }
}

/* Settings and their values */
code { padding: 0; background: none; font-size: .8125rem }
code.value {
  padding: .05rem .4rem;
  border-radius: 5px;
  background: var(--secondary);
  font-weight: 600;
}

/* The board */
.two-lines { display: grid; gap: .125rem; padding-block: .3rem; justify-items: start }
.two-lines small { color: var(--muted-foreground) }
.two-lines a { font-weight: 600 }
.clash-count { display: inline-flex; align-items: center; gap: .35rem; font-weight: 500 }
.needing-me {
  padding: .875rem 1.125rem;
  border-radius: var(--radius);
  background: var(--warning-soft);
}
.needing-me h2 { margin: 0 0 .25rem; font-size: 1rem }
.needing-me ul { margin: 0; padding: 0; list-style: none }
.needing-me a { font-weight: 600 }

/* One experiment */
.with-side { display: grid; grid-template-columns: minmax(0, 1fr) 21rem; gap: 2.5rem; align-items: start }
.experiment > .stack { gap: 2rem }
.alert + .experiment { margin-top: 1.5rem }
.with-side h2:not(:first-child) { margin-top: 1rem }
.written { white-space: pre-wrap }
.facts { display: grid; gap: .5rem; margin: 0 }
.facts > div { display: grid; align-items: baseline; grid-template-columns: 4.5rem 1fr }
.facts dt { color: var(--muted-foreground); font-weight: 400 }
.facts dd { margin: 0 }
.history { display: grid; gap: 1rem; margin: 0; padding: 0; list-style: none }
.history > li { display: grid; grid-template-columns: auto 1fr; gap: .75rem; margin: 0 }
.history p { margin: .35rem 0 0 }
.history small { margin-inline-start: .5rem; color: var(--muted-foreground) }
.history blockquote {
  margin: .4rem 0 0;
  padding: .5rem .75rem;
  border: 0;
  border-radius: var(--radius);
  background: var(--muted);
  color: inherit;
}
.differences { margin: .25rem 0 0; padding: 0; list-style: none; color: var(--muted-foreground) }
.differences ins { color: var(--foreground); text-decoration: none }
form.comment { display: grid; gap: .5rem; max-width: none }
form.comment button { justify-self: end }

@media (max-width: 56rem) {
  .with-side { grid-template-columns: minmax(0, 1fr); gap: 1.5rem }
  .experiment > .stack { display: contents }
  .first-on-phone { order: -1 }
  .last-on-phone { order: 1 }
}

/* A clash */
.clash { display: grid; gap: 1rem; container-type: inline-size }
.clash > header { display: flex; flex-wrap: wrap; align-items: center; gap: .25rem .625rem; margin: 0 }
.clash > header > svg { color: var(--warning) }
.clash.blocking > header > svg { color: var(--destructive) }
.clash h3 { margin: 0 auto 0 0 }
.clash p { margin: 0 }
.caught { color: var(--muted-foreground); font-size: .8125rem }
.example {
  display: grid;
  grid-template-columns: auto 1fr;
  gap: .75rem;
  padding: .875rem;
  border-radius: var(--radius);
  background: var(--muted);
}
.example p { margin: 0 }
.look-up { display: inline-block; margin-top: .625rem; font-size: .8125rem }
.both-values { display: flex; flex-wrap: wrap; gap: .5rem; margin: .625rem 0 0; padding: 0; list-style: none }
.both-values li { margin: 0; padding: .25rem .625rem; border-radius: 6px; border-inline-start: 4px solid }
.both-values code { font-weight: 700 }
.both-values li.mine { border-color: var(--mine); background: var(--mine-soft) }
.both-values li.theirs { border-color: var(--theirs); background: var(--theirs-soft) }
.overlap { display: grid; gap: 1rem 2rem; align-items: center }
@container (min-width: 34rem) { .overlap { grid-template-columns: 20rem 1fr } }
.overlap small { color: var(--muted-foreground); font-size: .75rem; white-space: nowrap }
.reach { display: grid; grid-template-columns: auto repeat(4, 1fr); gap: 3px; align-items: center }
.reach small { padding-inline: .125rem }
.reach .plan { text-align: center }
.reach .cell { height: 1.25rem; border-radius: 4px; font-size: .6875rem; line-height: 1.25rem; text-align: center }
.bars { display: grid; gap: 3px }
.track { position: relative; height: .75rem; border-radius: 4px }
.track span { position: absolute; inset-block: 0; min-width: 3px; border-radius: 4px }
.overlap .neither, .track { background: var(--secondary) }
.overlap .mine { background: var(--mine) }
.overlap .theirs { background: var(--theirs) }
.overlap .both { background: var(--destructive-fill); color: var(--destructive-foreground) }
.overlap .caption { white-space: normal; overflow-wrap: anywhere }
.caption b { color: var(--foreground); font-weight: 600 }
/* What's caught is only underlined here, so that a control's stripes still show. */
.buckets .track { margin-bottom: 5px }
.buckets .track .both { inset-block: auto -5px }
.buckets .both { height: 4px }
.overlap .control { background-image: repeating-linear-gradient(135deg, transparent 0 3px, var(--background) 3px 5px) }
.bar-key, .bar-key span { display: flex; align-items: center; gap: .75rem }
.bar-key span { gap: .25rem }
.bar-key i { width: 1rem; height: .625rem; border-radius: 3px; background: var(--muted-foreground) }

.ways-out {
  display: grid;
  grid-template-columns: repeat(auto-fill, minmax(16rem, 1fr));
  gap: .5rem;
  margin: 0;
  padding: 0;
  list-style: none;
}
.ways-out li { display: grid; margin: 0 }
.ways-out button {
  display: flex;
  gap: .625rem;
  align-items: center;
  justify-content: start;
  padding: .5rem .75rem;
  border: 1px solid var(--border);
  border-radius: var(--radius);
  text-align: start;
}
.ways-out button:hover { border-color: var(--primary); background: var(--selected) }
.ways-out svg { flex: none; color: var(--primary-text) }
.ways-out span { display: grid }

/* A proposal's form, with the clash check beside it */
form.proposal {
  display: grid;
  grid-template: "fields preview" auto "buttons preview" 1fr / minmax(0, 28rem) minmax(0, 1fr);
  gap: 1.25rem 3rem;
  align-items: start;
  max-width: none;
}
form.proposal:has(> .draft:not(:empty)) {
  grid-template-areas: "unsaved preview" "fields preview" "buttons preview";
  grid-template-rows: auto auto 1fr;
}
.proposal > .draft:not(:empty) { grid-area: unsaved }
.proposal > .fields { grid-area: fields }
.proposal .preview { grid-area: preview; align-self: stretch; align-content: start }
.proposal > footer { grid-area: buttons }
.preview [aria-busy=true] { opacity: .6; transition: opacity .2s .3s }
.preview .empty { border: 1px dashed var(--border); border-radius: var(--radius) }
.notices { --gap: .5rem }
.notices:empty { display: none }
/* Enter in any field saves, so this warning stays in sight, even where the check is below them. */
.notices.stopping { position: sticky; inset-block: 4rem; z-index: 1 }
.pair { display: grid; grid-template-columns: 1fr 1fr; gap: .75rem; align-items: start }
.pair > small { grid-column: 1 / -1 }
.pair input { width: 100%; min-width: 0 }
fieldset.choices { display: flex; flex-flow: row wrap; gap: .375rem 1rem }
#setting { width: 100%; margin-top: .375rem; font-family: var(--font-mono, monospace) }

/* What Stet says of a form that was left unsaved */
.draft:not(:empty) { padding: .75rem 1rem; border-radius: var(--radius); background: var(--warning-soft) }
main > .draft, .draft button + p { margin-top: 1rem }
.draft button + button { margin-inline-start: .5rem }

@media (max-width: 56rem) {
  form.proposal { display: flex; flex-direction: column; align-items: stretch }
  .proposal .preview { display: contents }
}

/* The review queue */
.ready-heading { justify-content: space-between }
.ready-heading > h2 { margin: 0 }
.approve-all :is(ol, .alert) { max-height: 30dvh; overflow-y: auto }
/* The message has a line for each proposal that was left out, and its × has to stay in reach. */
.toast > span { max-height: 40dvh; overflow-y: auto; white-space: pre-line; overflow-wrap: anywhere }
.case { display: grid; gap: .75rem }
.case > header { display: flex; flex-wrap: wrap; justify-content: space-between; align-items: start; gap: .5rem; margin: 0 }
.case h3, .case > p { margin: 0 }
.case h3 a { color: inherit; font-size: 1.0625rem; text-decoration: none }
.case h3 a:hover { text-decoration: underline }
.case .terms { display: block; margin-top: .25rem }
.verdict { display: flex; flex-wrap: wrap; gap: .3rem }

/* Trying a customer */
.customer-fields { display: grid; grid-template-columns: repeat(auto-fit, minmax(9rem, 1fr)); gap: .75rem; max-width: 48rem }
.customer-fields :is(input, select) { width: 100%; min-width: 0 }
.served { display: grid; grid-template-columns: repeat(auto-fill, minmax(19rem, 1fr)); gap: 1rem; padding: 0; list-style: none }
.served > li { --gap: .5rem; margin: 0; align-content: start }
.served h3 { color: var(--muted-foreground) }
.served .gets { font-size: 1.5rem; font-weight: 600 }
.served .gets .muted { font-weight: 400 }
.served ul { display: grid; gap: .375rem; padding: 0; list-style: none }
.served ul li { display: flex; justify-content: space-between; align-items: baseline; gap: .5rem; margin: 0 }

/* Accounts */
form.account { max-width: 26rem }
.people > li { flex-wrap: wrap }
.sign-in hgroup svg { width: 2.25rem; height: 2.25rem; margin-bottom: .5rem; color: var(--primary-text) }
.sign-in { width: 100%; max-width: 24rem; margin: 8vh auto 0 }
.signed-out { visibility: hidden }
.sign-in-again { width: 26rem; border: 0; background: none; box-shadow: none }
.sign-in-again[open] { display: grid; gap: 1rem }
.sign-in-again > .row { order: -1 }
.sign-in-again::backdrop { background: var(--background) }
