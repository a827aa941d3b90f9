.grid-scroller { position: relative; overflow-x: auto; min-width: 0; scroll-padding-inline-start: 14rem }

.cover-grid { width: 100%; border-collapse: separate; border-spacing: 0 }
.cover-grid tr { background: none }
.cover-grid :is(th, td) { height: auto; padding: 1.5px; border: 0; vertical-align: middle }
.cover-grid .monday { padding-inline-start: 8px }

/* The names stay in view while the days scroll. */
.cover-grid tr > :first-child {
  position: sticky;
  inset-inline-start: 0;
  z-index: 1;
  width: 13rem;
  min-width: 11rem;
  padding-inline: 0 0.75rem;
  background: var(--background);
  color: var(--foreground);
  font-size: 0.875rem;
  text-align: start;
  white-space: normal;
  overflow-wrap: anywhere;
}
.cover-grid a { margin-inline-end: 0.4rem; color: inherit; font-weight: 600; text-decoration: none }
.cover-grid a:hover { text-decoration: underline }

.cover-grid thead th { padding-block-end: 0.35rem; text-align: center; vertical-align: bottom; color: var(--foreground) }
thead th > * { display: block; font-size: 0.72rem }
thead th small { color: var(--muted-foreground) }
thead th b { width: 1.35rem; margin-inline: auto; border-radius: 50%; line-height: 1.35rem; font-weight: 600 }
thead .weekend b { color: var(--muted-foreground); font-weight: 400 }
thead th[aria-current] b { background: var(--primary); color: var(--primary-foreground) }
.month { width: 1.35rem; margin-inline: auto; color: var(--primary-text); font-weight: 700; white-space: nowrap }

.cover {
  display: grid;
  place-content: center;
  width: 100%;
  height: 1.9rem;
  min-height: 0;
  padding: 0;
  border-radius: 5px;
  font-size: 0.68rem;
  font-weight: 600;
  contain: inline-size;
  print-color-adjust: exact;
}
.cover:hover { filter: brightness(0.93) }
.worse { box-shadow: inset 0 0 0 1.5px var(--foreground) }
.nobody { background: var(--cover-nobody); color: var(--destructive-foreground) }
.one { background: var(--cover-one); color: var(--foreground) }
.several { background: var(--cover-several); color: var(--success) }

.cover-grid :is(.absences, .leavers) th[scope=rowgroup] { padding-block: 1.1rem 0.2rem; font-weight: 600 }
.cover-grid :is(.absences, .leavers) th[scope=row] { color: var(--muted-foreground); font-weight: 400 }
.cover-grid .away + .away { padding-inline-start: 0 }
.cover-grid .away:has(+ .away) { padding-inline-end: 0 }
.away span {
  display: block;
  height: 0.7rem;
  border-radius: 0.35rem;
  background: rgb(110 125 220 / 55%);
  print-color-adjust: exact;
}
.away + .away span { border-start-start-radius: 0; border-end-start-radius: 0 }
.away:has(+ .away) span { border-start-end-radius: 0; border-end-end-radius: 0 }
.leavers small { display: block }
.cover-grid .gone + .gone { padding-inline-start: 0 }
.cover-grid .gone { padding-inline-end: 0 }
.gone span { display: block; height: 0.2rem; background: var(--muted-foreground); print-color-adjust: exact }

.legend { display: flex; flex-wrap: wrap; gap: 0.25rem 1rem; margin: 0; padding: 0; font-size: 0.8rem }
.legend li { display: flex; align-items: center; gap: 0.4rem; margin: 0; color: var(--muted-foreground) }
.swatch { width: 0.9rem; height: 0.9rem; border-radius: 4px; print-color-adjust: exact }

.scroll-hint { display: block; text-align: end }

/* Where every day fits, nothing scrolls sideways, and so the dates can stay in view instead. */
@media (min-width: 75rem) {
  .scroll-hint { display: none }
  .grid-scroller { overflow: visible }
  .cover-grid thead { position: sticky; inset-block-start: var(--look-bars); z-index: 2; background: var(--background) }
  .dense :is(thead b, .month) { width: 1.1rem; font-size: 0.65rem; line-height: 1.1rem }
  .cover { scroll-margin-block-start: 7rem }
  .dense .cover { font-size: 0.58rem; letter-spacing: -0.04em }
}

@media (max-width: 40rem) {
  .grid-scroller { scroll-padding-inline-start: 7rem }
  .cover-grid tr > :first-child { min-width: 7rem; font-size: 0.8rem }
  .cover-grid :global(.badge) { display: none }
  .cover { min-width: 1.75rem; height: 2.2rem }
}
