@import "stet/look";

/* The build works out the page's colors from this one. `stet doc PAGE-PARTS.look` has the other settings, and the classes. */
@palette { color: #3d4fc4 }

:root {
  --cover-nobody: var(--destructive-fill);
  --cover-one: rgb(250 190 40 / 45%);
  --cover-several: var(--success-soft);
}

/* Anything that people type may be one long word, which then wraps. A table scrolls by itself
   instead, and counts and initials stay whole. */
body { overflow-wrap: anywhere }
table, nav, .avatar, .name-key b, .ranking > li::before { overflow-wrap: normal }

.sign-in { width: 100%; max-width: 24rem; margin-inline: auto }
.signed-out { visibility: hidden }
.sign-in-again { width: 26rem; border: 0; background: none; box-shadow: none }
.sign-in-again[open] { display: grid; gap: 1rem }
.sign-in-again > .row { order: -1 }
.sign-in-again::backdrop { background: var(--background) }

.person { display: flex; align-items: center; gap: 0.6rem }
.account { text-decoration: none }

/* A name with a quieter line under it. */
.titled { display: grid; min-width: 0; overflow-wrap: anywhere }
.titled > :first-child { font-weight: 600 }
.titled a { color: inherit; text-decoration-color: var(--border) }
.titled .badge { margin-inline-start: 0.2rem }
.titled small { color: var(--muted-foreground); font-weight: 400; white-space: normal }
.titled small.danger { color: var(--destructive) }

.side-by-side {
  display: grid;
  grid-template-columns: repeat(auto-fit, minmax(min(100%, 11rem), 1fr));
  gap: 1rem;
  align-items: start;
}

.halves {
  display: grid;
  grid-template-columns: repeat(auto-fit, minmax(min(100%, 24rem), 1fr));
  gap: 2rem 3rem;
  align-items: start;
}
.halves .empty { padding-block: 1.5rem }

nav .count {
  min-width: 1.15rem;
  padding-inline: 0.3rem;
  border-radius: 1rem;
  background: var(--primary);
  color: var(--primary-foreground);
  font-size: 0.7rem;
  font-weight: 600;
  line-height: 1.15rem;
  text-align: center;
}

main > hgroup { padding-block-end: 0.75rem }
form.card { max-width: none }
.list > li { align-items: center }

.period { gap: 0.75rem 1.5rem }
.period > :first-child { margin-inline-end: auto }

.consequences { margin: 0.25rem 0 0; padding-inline-start: 1.1rem }

.weeks { padding-block: 0.75rem 1.5rem }

.ranking { counter-reset: rank }
.ranking > li > .badge { max-width: 50%; white-space: normal }
.ranking > li::before {
  counter-increment: rank;
  content: counter(rank);
  width: 1.25rem;
  color: var(--muted-foreground);
  font-weight: 600;
}

.handover > li { flex-wrap: wrap }
.handover > li > .titled { flex: 1 1 9rem }
.handover small > .badge { margin: 0.15rem 0 0 }
.handover > li > .row { flex: 0 0 10.5rem; justify-content: end; margin-inline-start: auto }

/* The dashed edge says that none of this is real. */
.preview { padding: 1rem; border: 1.5px dashed var(--ring); border-radius: 0.75rem; background: var(--selected) }
.preview p { font-size: 0.875rem }
.preview p svg { display: inline; vertical-align: -0.2em }
.last-days { align-items: end }
.last-days label { width: 11rem }
.last-days > small { flex-basis: 100% }
.name-chip {
  display: flex;
  align-items: center;
  gap: 0.5rem;
  padding: 0.35rem 0.8rem 0.35rem 0.65rem;
  border: 1px solid var(--border);
  border-radius: 2rem;
  background: var(--background);
  cursor: pointer;
}
.name-chip input { margin: 0 }
.name-chip:has(:checked) { border-color: var(--ring); color: var(--primary-text) }

/* On a tablet, the bar has room for the links but not for the app's name. */
@media (min-width: 48rem) and (max-width: 62rem) {
  .brand span { display: none }
}

@media (max-width: 47.99rem) {
  nav a { position: relative }
  nav .count { position: absolute; inset-block-start: 0.15rem; inset-inline-start: calc(50% + 0.3rem) }

  /* A badge may have a name in it. */
  td .badge { white-space: normal; overflow-wrap: anywhere }

  /* A claim's words need the row's whole width, so its buttons go underneath. */
  .list > li:has(q) { flex-wrap: wrap; justify-content: end }
  .list > li:has(q) > .titled { flex-basis: 80% }
}

/* A question's detail may list what a step would take away, a line each. A long list scrolls, so
   that the question and its buttons both stay in view. */
dialog p:not(hgroup > p) { max-block-size: 50dvh; overflow-y: auto; white-space: pre-line }
