@import "stet/look";

/* The build works out the page's colors from this one. */
@palette { color: #1d5fa8 }

:root { --navy: #10233c }

/* The diagram needs more width than the look gives a page. Panels stand on a tinted ground. */
body { background: var(--sidebar) }
.shell > header, .shell > main.flow {
  max-width: none;
  padding-inline: max(clamp(1rem, 2.5vw, 2rem), (100% - 86rem) / 2);
}

.shell > header {
  --background: var(--navy);
  --accent: #28446b;
  --secondary: #1d3658;
  --muted-foreground: #b4c3d8;
  background: var(--background);
}

/* Just above a phone's width, the bar only has room for its links. */
@media (44rem < width < 62rem) { .shell > header :is(.brand > span, .wide-only) { display: none } }

/* The look only takes the nav off a printout, and a visit sheet has no menus at all. */
@media print { .shell:has(#sheet) > header { display: none } }

/* The diagram divides this by a length, which some browsers can only do once it has a type. */
@property --shown-width { syntax: "<length>"; inherits: true; initial-value: 0px }

.sign-in { width: 100%; max-width: 24rem; margin-inline: auto }
.signed-out { visibility: hidden }
.sign-in-again { width: 26rem; border: 0; background: none; box-shadow: none }
.sign-in-again[open] { display: grid; gap: 1rem }
.sign-in-again > .row { order: -1 }
.sign-in-again::backdrop { background: var(--background) }

.form-dialog { width: 32rem }
.picker { display: grid; gap: 0.375rem }
.picker .floating-panel { max-height: 17rem }
.picker input { width: 100% }

/* Radio buttons drawn as a row of tiles. */
.choices { display: flex; flex-flow: row wrap; gap: 0.5rem }
.choices > label {
  flex: 1 1 auto;
  padding: 0.625rem 0.75rem;
  border: 1px solid var(--border);
  border-radius: var(--radius);
  cursor: pointer;
}
.choices > label:has(:checked) { border-color: var(--primary); background: var(--selected) }
.choices > .field-error { flex-basis: 100% }

.narrow-form { max-width: 28rem }
.notes { max-width: 44rem; white-space: pre-wrap; overflow-wrap: anywhere }

/* A main column with a narrower one beside it, which goes below on a small screen. */
.with-aside {
  display: grid;
  gap: 1.25rem;
  grid-template-columns: minmax(0, 1fr);
  align-items: start;
}
@media (min-width: 56rem) { .with-aside { grid-template-columns: minmax(0, 1fr) 20rem } }
.roomy, .with-aside > aside { --gap: 1.25rem }

.panel {
  display: grid;
  gap: 0.625rem;
  grid-template-columns: minmax(0, 1fr);
  align-content: start;
  padding: 1rem 1.125rem;
  border: 1px solid var(--border);
  border-radius: var(--radius);
  background: var(--card);
  overflow-wrap: anywhere;
}
.panel > header { display: flex; gap: 0.75rem; align-items: center; justify-content: space-between }
.panel :is(h2, p, ul, hgroup, header), .callout p, .headline :is(h1, p) { margin-block: 0 }
.panel h2 { font-size: 1rem }
.panel .list > li { column-gap: 0.75rem; align-items: center }
.panel .list small { white-space: normal }
.panel .list:empty { display: none }

.with-icon { display: flex; gap: 0.5rem; align-items: center }
.with-icon > svg { flex: none; color: var(--muted-foreground) }
.badges { display: inline-flex; flex-wrap: wrap; gap: 0.25rem }

.callout {
  display: flex;
  flex-wrap: wrap;
  gap: 0.5rem 1rem;
  align-items: center;
  padding: 0.875rem 1.125rem;
  border-radius: var(--radius);
  background: color-mix(in oklab, var(--primary) 10%, var(--card));
}
.callout > p { flex: 1 1 16rem; max-width: none }
.callout > .button:not(:hover) { background: var(--card) }
#stakes:empty { display: none }

.place-cell { display: grid; justify-items: start }
.place-cell a { font-weight: 500 }

.panel hgroup p { color: var(--muted-foreground); font-size: 0.8125rem }
a.title { color: inherit; font-weight: 600; text-decoration: none }
a.title:hover { text-decoration: underline }
