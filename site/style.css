@import "stet/look";

/* Slate, so that the only strong colors on a screen are the ones that mark a finding. */
@palette { color: #2f4b66; gray: warm }

:root { --font-heading: Charter, "Bitstream Charter", "Sitka Text", Cambria, Georgia, serif; --amber: #f0b33c }

.who { display: flex; align-items: center; gap: 0.5rem; color: inherit; text-decoration: none }
.account { max-width: 28rem }

.welcome { display: grid; grid-template-columns: repeat(auto-fit, minmax(min(20rem, 100%), 1fr)); align-content: center; align-items: center; gap: 2.5rem 4rem; max-width: 60rem; min-height: 90dvh; margin-inline: auto; padding: 1.5rem }
.welcome h1 { font-size: 2.75rem; line-height: 1.1 }
.welcome .pitch p { font-size: 1.1rem }
.welcome figure { display: grid; grid-template-columns: auto repeat(5, 1fr); align-items: center; gap: 0.25rem; margin: 0.5rem 0 0 }
.welcome figure > small { display: grid; gap: 0.5rem; padding-inline-end: 0.5rem; color: var(--muted-foreground) }
.welcome .words { display: none }
.sign-in { width: 100%; max-width: 24rem; margin-inline: auto }
.signed-out { visibility: hidden }
.sign-in-again { width: 26rem; border: 0; background: none; box-shadow: none }
.sign-in-again[open] { display: grid; gap: 1rem }
.sign-in-again > .row { order: -1 }
.sign-in-again::backdrop { background: var(--background) }
fieldset[name=code] { display: contents }

.pair { display: grid; grid-template-columns: repeat(auto-fit, minmax(11rem, 1fr)); gap: 1rem }

/* Links between the parts of one screen. */
.subnav { display: flex; gap: 1.5rem; overflow-x: auto; box-shadow: inset 0 -1px var(--border) }
.subnav a {
  padding-block: 0.5rem;
  border-bottom: 2px solid transparent;
  color: var(--muted-foreground);
  font-weight: 500;
  text-decoration: none;
  white-space: nowrap;
}
.subnav a[aria-current] { border-color: var(--primary); color: var(--foreground) }

/* A name, with a detail under it. */
.titled { display: grid; line-height: 1.3 }
.titled small { color: var(--muted-foreground); font-weight: 400 }

/* A screen's main part, with its history beside it if there's room. */
.with-aside { display: grid; gap: 2rem; align-items: start; grid-template-columns: minmax(0, 1fr) }
.with-aside > aside { display: grid; gap: 1rem }
@media (min-width: 62rem) { .with-aside { grid-template-columns: minmax(0, 1fr) 20rem } }

/* What a company said about a day. Each has an icon too, so nothing depends on color alone. */
.working { --fill: light-dark(#d3e8d9, #1f3d2b); --ink: light-dark(#1c5533, #a9dcb9) }
.maintenance { --fill: light-dark(#d8e5f4, #1f3550); --ink: light-dark(#214c7d, #aecbee) }
.idle { --fill: light-dark(#e4e1dc, #3a3835); --ink: light-dark(#4a4640, #d6d2cb) }
.blank { --fill: transparent; --ink: var(--muted-foreground) }

.mark {
  display: flex;
  align-items: center;
  justify-content: center;
  gap: 0.3rem;
  height: 1.9rem;
  border-radius: 0.3rem;
  background: var(--fill);
  color: var(--ink);
  font-size: 0.8rem;
  font-weight: 500;
  white-space: nowrap;
  print-color-adjust: exact;
}
.mark svg { flex: none; width: 0.95rem; height: 0.95rem }
.mark.blank { border: 1px dashed var(--input) }

.strip { display: grid; grid-template-columns: repeat(7, 1fr); gap: 3px; margin: 0; padding: 0 }
.strip > li { display: grid; gap: 2px; margin: 0; text-align: center }
.strip .words { display: none }
.strip small { color: var(--muted-foreground); font-size: 0.7rem }

/* A table with a column for each day. */
.week-grid { display: table; width: 100%; margin: 0; table-layout: fixed }
.week-grid :is(th, td) { padding: 0.2rem; border: 0; background: none; vertical-align: middle }
.week-grid thead td { width: 30% }
.week-grid tbody th { padding-inline: 0 0.5rem; color: inherit; font-size: 0.9rem; white-space: normal }
.day-heading { display: grid; justify-items: center; line-height: 1.25 }
.day-heading small { color: var(--foreground); font-size: 1rem; font-weight: 600 }

/* A radio button or a checkbox that fills its cell. */
.pick {
  position: relative;
  display: flex;
  align-items: center;
  justify-content: center;
  height: 2.5rem;
  border: 1px solid var(--input);
  border-radius: 0.4rem;
}
.pick input { position: absolute; inset: 0; width: 100%; height: 100%; margin: 0; opacity: 0; cursor: pointer }
.pick svg { visibility: hidden; color: var(--ink) }
.pick:has(:checked) { border-color: var(--ink); background: var(--fill) }
.pick:has(:checked) svg { visibility: visible }
.pick:hover:has(:enabled) { background: var(--fill) }
.pick.blank:has(:checked) { border-style: dashed }
.pick:has(:focus-visible) { outline: 2px solid var(--ring); outline-offset: 1px }
.pick:has(:disabled) { opacity: 0.25 }
.pick:not(.blank):has(:disabled:checked) { opacity: 0.7 }
.pick input:disabled { opacity: 0; cursor: not-allowed }

/* A day that someone else filed while the form was being filled in. */
.meanwhile { display: block; max-width: none }
.meanwhile > * { display: flex; flex-wrap: wrap; align-items: center; gap: 0.5rem }
.meanwhile .titled { flex: 1 1 14rem }

/* Versions and reviews, newest first. */
.history { display: grid; margin: 0; padding: 0 0 0 0.3rem; list-style: none }
.history > li {
  position: relative;
  display: grid;
  gap: 0.5rem;
  margin: 0;
  padding: 0 0 1.5rem 1.1rem;
  border-inline-start: 1px solid var(--border);
}
.history > li::before {
  content: "";
  position: absolute;
  inset: 0.3rem auto auto -0.33rem;
  width: 0.6rem;
  height: 0.6rem;
  border-radius: 50%;
  background: var(--input);
}
.history .titled { overflow-wrap: anywhere }
.changes { margin: 0; padding: 0; list-style: none; font-size: 0.85rem }
.changes:not(:has(li)) { display: none }
.changes li { margin: 0 }
.changes del { color: var(--muted-foreground) }
blockquote { margin: 0; padding: 0; border: 0; color: inherit; font-size: 0.9rem; white-space: pre-line; overflow-wrap: anywhere }

.legend { display: flex; flex-wrap: wrap; gap: 0.4rem 1rem; margin: 0; padding: 0; font-size: 0.85rem }
.legend li { display: flex; align-items: center; gap: 0.4rem; margin: 0; color: var(--muted-foreground) }
.legend .mark { width: 1.5rem; height: 1.5rem }
.legend .words { display: none }

/* A reporter's weeks. */
.due { display: grid; gap: 0.4rem; max-width: none }
.due ul { display: flex; flex-wrap: wrap; gap: 0.25rem 1.5rem; margin: 0; padding: 0; list-style: none }
.due li { margin: 0 }
.due details { border: 0 }
.week-card, .visit { display: grid; gap: 0.75rem; margin-top: 0 }
.week-card > *, .visit > * { margin-block: 0 }
.week-card > header { display: flex; align-items: center; justify-content: space-between; gap: 0.75rem }
.week-card h2 { margin: 0 }
[role=option] .titled { padding-block: 0.3rem }
[role=option] .limits { color: inherit; font-weight: 600 }
.report-row {
  display: grid;
  grid-template-columns: minmax(0, 1fr) minmax(0, 26rem) 9rem 5rem;
  align-items: center;
  gap: 0.5rem 1.5rem;
  padding-top: 0.75rem;
  border-top: 1px solid var(--border);
}
@media (max-width: 48rem) {
  .report-row { grid-template-columns: minmax(0, 1fr) auto auto; column-gap: 0.75rem }
  .report-row .strip { grid-area: 2 / 1 / auto / -1 }
}

/* A contractor's work at one mine, as it's signed off. */
.mine-work { display: grid; gap: 0.1rem; overflow-wrap: anywhere }
.history .mine-work { font-size: 0.9rem }
.sign-off-row { display: flex; align-items: center; justify-content: space-between; gap: 0.75rem }
.week-card > :is(.mine-work, .sign-off-row, form) { padding-top: 0.75rem; border-top: 1px solid var(--border) }
.week-card > form { max-width: none }
.week-card > .mine-work .changes { font-size: inherit }

.week-switcher { display: grid; grid-template-columns: 2.25rem auto 2.25rem; align-items: center; gap: 0.75rem }
.week-switcher .titled { grid-column: 2; text-align: center }

/* What was found on a day. */
.contradiction { --flag: light-dark(#b42318, #ff9b8f); --wash: light-dark(#fdecea, #3d1d1a) }
.silent { --flag: light-dark(#8a5300, #f5c164); --wash: light-dark(#fdf1d6, #382b10) }
.reopened { --flag: light-dark(#6b35b5, #cdb0f7); --wash: light-dark(#f1e9fc, #2e2145) }
.settled { --flag: var(--muted-foreground); --wash: transparent }
.quiet { --flag: transparent; --wash: transparent }
.finding { display: inline-flex; align-items: center; gap: 0.35rem; color: var(--flag); font-weight: 600 }
.earlier { display: inline-flex; align-items: center; gap: 0.35rem; color: var(--flag); font-size: 0.85rem }
:is(.finding, .earlier) svg { flex: none }
.badge.reopened { background: var(--wash); color: var(--flag); box-shadow: inset 0 0 0 1px }
.history > .review::before { background: var(--primary) }

.side-by-side { display: table; width: 100%; margin: 0 }
.side-by-side :is(th, td) { padding: 0.5rem 0.6rem; vertical-align: middle; white-space: normal }
.side-by-side tbody tr { background: var(--wash); box-shadow: inset 3px 0 var(--flag) }
.side-by-side tbody th { width: 5rem }
.side-by-side label { display: grid; grid-template-columns: 1.1rem 2.2rem; align-items: center; gap: 0.5rem }
.side-by-side .day-heading { grid-column: 2 }
.side-by-side .mark { width: 9.5rem }
.side-by-side .added { font-weight: 600 }
.side-by-side .titled + .titled { margin-top: 0.4rem }
.verdict { display: flex; flex-wrap: wrap; gap: 0.25rem 0.5rem }
.verdict :is(.finding, .earlier) { flex-basis: 100% }
.settled .finding { color: var(--muted-foreground); font-weight: 500 }
@media (max-width: 40rem) {
  .side-by-side thead { display: none }
  .side-by-side tbody tr { display: grid; grid-template-columns: auto 1fr; padding-block: 0.35rem; border-top: 1px solid var(--border) }
  .side-by-side tbody :is(th, td) { padding-block: 0.2rem; border: 0 }
  .side-by-side tbody th { grid-row: span 3; align-self: start }
  .side-by-side td:not(:has(span)) { display: none }
}

.outcomes { display: grid; grid-template-columns: repeat(auto-fit, minmax(11rem, 1fr)); gap: 0.5rem }
.outcomes label { margin: 0; padding: 0.6rem 0.75rem; border: 1px solid var(--border); border-radius: var(--radius) }
.outcomes label:has(:checked) { border-color: var(--primary); box-shadow: inset 0 0 0 1px var(--primary) }
.outcomes .field-error { grid-column: 1 / -1 }

/* The lists of cases. */
.toolbar { display: flex; flex-wrap: wrap; align-items: center; justify-content: space-between; gap: 0.75rem }
.stats { padding-bottom: 1rem }
.totals dd { color: var(--flag, inherit) }
.summary { display: grid; gap: 0.2rem }
.summary > div { display: flex; align-items: center; gap: 0.5rem; white-space: nowrap }
@media (max-width: 48rem) { .summary > div { flex-wrap: wrap; row-gap: 0; white-space: normal } }
.summary > .wraps { flex-wrap: wrap; row-gap: 0; white-space: normal }
.summary small { color: var(--muted-foreground) }
.case-strip { display: flex; gap: 3px; margin: 0; padding: 0 }
.case-strip li {
  position: relative;
  display: grid;
  place-content: center;
  width: 1.65rem;
  height: 1.65rem;
  margin: 0;
  border-radius: 0.3rem;
  background: var(--flag);
  color: var(--background);
  font-size: 0.72rem;
  font-weight: 600;
  print-color-adjust: exact;
}
.case-strip .silent { background: var(--amber); color: #2b1c00 }
.case-strip .quiet { background: var(--muted); color: var(--muted-foreground); font-weight: 400 }
.case-strip .settled { background: none; color: var(--foreground); box-shadow: inset 0 0 0 1.5px var(--flag) }
.reminding { display: flex; flex-wrap: wrap; align-items: center; gap: 0.2rem 0.5rem; margin-top: 0.25rem }

/* The boards, where each day has the mine's account above the contractors'. */
.board .titled { min-width: min(12rem, 28vw) }
.board td.day { width: 10%; padding: 0.3rem 0.1rem }
.board a { color: inherit; text-decoration: none }
.board a:not(.both-sides):hover { text-decoration: underline }
.board .waiting { display: block; min-width: 8rem; color: var(--muted-foreground); font-size: 0.8rem; white-space: normal }
.both-sides {
  position: relative;
  display: grid;
  grid-template-rows: repeat(2, 1.5rem);
  gap: 2px;
  padding: 2px;
  border: 2px solid var(--flag);
  border-radius: 0.5rem;
  background: var(--wash);
}
.both-sides.silent { border-color: light-dark(#d9920a, var(--amber)) }
.both-sides.settled { border-style: dotted }
.both-sides .mark { height: auto; min-width: 1.75rem; font-size: 0.75rem }
@media (max-width: 72rem) { .both-sides .words { display: none } }
@media (max-width: 48rem) {
  .board th { padding-inline: 0.15rem; white-space: normal }
  .board td.day { padding-inline: 0 }
  .board td:first-child { min-width: 0; padding-inline-end: 0.25rem }
  .board .titled small { display: none }
  .both-sides .mark { min-width: 1.6rem }
}

/* On a phone, the Weeks screen puts a row's days on a line of their own, to keep its Report column in view.
   The days' headings are those that don't sort. */
@media screen and (max-width: 56rem) {
  .week-board :is(table, thead, tbody) { display: block }
  .week-board tr { display: flex; flex-wrap: wrap; padding-block: 0.3rem; border-bottom: 1px solid var(--border) }
  .week-board tr::after { content: ""; order: 1; flex-basis: 100% }
  .week-board tr > :is(th, td) { position: relative; flex: 1 1 10%; min-width: 0; height: auto; padding: 0.2rem 0.15rem; border: 0; box-shadow: none; white-space: normal; overflow-wrap: anywhere }
  .week-board :is(td.day, th:not(:has(button))) { order: 2; text-align: center }
  .week-board :is(.titled, .waiting) { min-width: 0 }
}

.board-legend { display: flex; flex-wrap: wrap; gap: 1rem 2.5rem; font-size: 0.85rem }
.board-legend > div { display: grid; gap: 0.35rem }
.legend .both-sides { display: block; width: 1.5rem; height: 1.5rem }

.visit { break-inside: avoid }
.visit .list { border-top: 1px solid var(--border) }
.visit h2 a { color: inherit; text-decoration: none }
.request { display: grid; gap: 0.3rem }
@media print { .screen-only { display: none } }
