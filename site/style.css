@import "stet/look";

/* The green of a highway sign, with the yellow of a school bus for what's payable. */
@palette { color: #14684a; gray: warm }

:root { --radius: 0.6rem; --bus: #f6c33b; --on-bus: #2b2100 }

.brand { display: flex; align-items: center; gap: 0.6rem; font-weight: 650; text-decoration: none; color: inherit }
.brand-mark { display: grid; place-items: center; width: 2rem; height: 2rem; border-radius: 0.5rem; background: var(--bus); color: var(--on-bus) }
.brand-mark svg { color: inherit }
.account { min-width: 0; max-width: 100%; justify-content: space-between }
.account a { display: flex; min-width: 0; align-items: center; gap: 0.5rem; color: inherit; text-decoration: none }
@media (width > 48rem) {
  .account-name { display: -webkit-box; -webkit-box-orient: vertical; -webkit-line-clamp: 2; overflow: hidden; overflow-wrap: anywhere; white-space: normal; line-height: 1.1 }
}
.account :is(button, .avatar) { flex: none }
.nav-heading { margin: 1.25rem 0.6rem 0.25rem; color: var(--muted-foreground) }
.alert { max-width: none }
/* These may have a name or a reason with no spaces in it. */
hgroup, .notice, .history li > div, .pay-runs small { overflow-wrap: anywhere }
@media (max-width: 48rem) { .people li > div { flex-basis: 80% } }
.people li { flex-wrap: wrap; align-items: center; column-gap: 0.5rem }
.rename { margin-inline-start: 0.25rem; vertical-align: middle; color: var(--muted-foreground) }
.name-form { flex: 1 0 100%; max-width: none; gap: 0.5rem }
.narrow-form { max-width: 28rem }
.back-link { display: inline-flex; align-items: center; gap: 0.35rem; width: fit-content; color: var(--muted-foreground); text-decoration: none }
.with-aside { display: grid; max-width: none; gap: 1.5rem; align-items: start }
@media (min-width: 64rem) { .with-aside { grid-template-columns: minmax(0, 1fr) 24rem } }

/* Lists of claims and of days. Their rows become cards when the list is up to 48rem wide, whatever the window is. Until then, words wrap so that no column is cut off. */
@media screen {
  .in-pane table { width: 100%; min-width: 0; table-layout: auto }
  .in-pane :is(th, th button, td) { white-space: normal }
  .in-pane th button { text-align: inherit }
  .in-pane .person { min-width: 10rem; overflow-wrap: anywhere }
}
@container (width > 48rem) { .card-only { display: none } }

/* Distances */
.distance-fields { display: grid; grid-template-columns: repeat(auto-fill, minmax(18rem, 1fr)); gap: 0.5rem 2.5rem }
.with-aside > form { max-width: none }
.distance-fields .input { flex: 0 0 6.5rem; padding-inline-end: 0.6rem }
.distance-fields label { display: flex; justify-content: space-between; align-items: center; gap: 0.75rem }
.distance-fields input { min-width: 0; text-align: end; font-variant-numeric: tabular-nums }
.mileage-chart { max-height: 72vh }
/* The table then has just its least width, and leaves none spare for the last column. */
.mileage-chart table { width: 0 }
.mileage-chart th { white-space: normal; font-size: 0.75rem; line-height: 1.25; vertical-align: bottom; padding-block: 0.4rem }
.mileage-chart td:first-child { white-space: normal; line-height: 1.25 }
.mileage-chart td:has(.same-school) { background: var(--muted); color: var(--muted-foreground) }
.mileage-chart .badge { text-decoration: none }
.school-name { font-weight: 550 }
.base-school { display: flex; flex-wrap: wrap; align-items: end; gap: 0.5rem 1.5rem; padding-bottom: 1.25rem; border-bottom: 1px solid var(--border) }
.base-school > div { flex: 0 1 17rem }
.home-list { --gap: 0.5rem }
.home-list form { max-width: none }
.covers { font-weight: 550 }
.commute { padding-bottom: 0.45rem }
.privacy-note { --gap: 0.75rem; padding: 1.25rem; border-radius: var(--radius); background: var(--selected) }
.privacy-note h2 { display: flex; align-items: center; gap: 0.5rem; color: var(--primary-text) }

/* A month */
.month-heading { --gap: 0.25rem; flex: 1 1 auto }
.month-heading h1 { margin-inline: 0.25rem 0.5rem }
.month-heading .button { flex: none }
.no-month { opacity: 0.3; pointer-events: none }
.notice { display: flex; flex-wrap: wrap; align-items: center; justify-content: space-between; gap: 0.75rem 1.5rem }
.notice > div { flex: 1 1 18rem }
.gaps { margin: 0.25rem 0 0; padding-inline-start: 1.2rem; list-style: disc }
.stats .payable dd:first-of-type { width: fit-content; background: linear-gradient(var(--bus), var(--bus)) bottom / 100% 0.2rem no-repeat }
.stats { margin-block: 1.5rem }
.stats .wordy dd { font-size: 1.15rem; line-height: 2 }
.month-claim h2 .badge { margin-inline-start: 0.25rem; vertical-align: middle }
.my-claims { max-width: 44rem }
.my-claims .figures { flex: 0 0 8rem; text-align: end; font-variant-numeric: tabular-nums }
@media (max-width: 48rem) { .my-claims .figures { flex-basis: 5.5rem } }
.route-cell { display: grid; padding-block: 0.35rem; white-space: normal; overflow-wrap: anywhere }
/* As a card, a day is its date and payable miles, with the route and arithmetic close below. */
@container (max-width: 48rem) {
  .day-route::before { display: none }
  .day-route .route-cell { padding-block: 0 }
}

.calendar { display: grid; margin-top: 2rem; grid-template-columns: repeat(7, minmax(0, 1fr)); gap: 0.3rem }
.weekday { padding-inline: 0.5rem; font-size: 0.8rem; color: var(--muted-foreground) }
.date { display: flex; flex-wrap: wrap; align-content: start; align-items: start; justify-content: space-between; gap: 0.2rem; min-height: 4.9rem; padding: 0.4rem 0.5rem; border: 1px solid var(--border); border-radius: 0.5rem; color: inherit; text-decoration: none; font-variant-numeric: tabular-nums }
.date.future { border-style: dashed; color: var(--muted-foreground) }
.date.logged { border-color: transparent; background: var(--selected) }
a.date:hover { border-color: var(--primary-text) }
.date[aria-current] { outline: 2px solid var(--primary-text); outline-offset: -2px }
.day-number { font-size: 0.85rem }
.date .miles { padding-inline: 0.4rem; border-radius: 0.3rem; background: var(--bus); color: var(--on-bus); font-size: 0.85rem; font-weight: 650 }
.date .miles.zero { background: var(--accent); color: var(--foreground); font-weight: 500 }
.date .miles.missing { background: var(--destructive-fill); color: var(--destructive-foreground) }
.date .late { flex-basis: 100%; font-size: 0.7rem; font-weight: 650; line-height: 1; color: var(--primary-text) }
.date .schools { flex-basis: 100%; display: -webkit-box; -webkit-box-orient: vertical; -webkit-line-clamp: 2; overflow: hidden; font-size: 0.75rem; line-height: 1.3; color: var(--muted-foreground) }
.date .add { flex-basis: 100%; color: var(--primary-text); opacity: 0 }
.date:is(:hover, :focus-visible, [aria-current]) .add { opacity: 1 }
@media (min-width: 64rem) {
  .calendar { grid-template-columns: minmax(0, 0.6fr) repeat(5, minmax(0, 1fr)) minmax(0, 0.6fr) }
}
@media (max-width: 48rem) {
  .calendar { gap: 0.2rem }
  .date .schools { display: none }
  .weekday { padding: 0; text-align: center }
  .date { display: grid; grid-template: auto 1fr / 1fr; justify-items: center; min-height: 3.3rem; padding: 0.25rem 0 }
  .date .miles { padding-inline: 0.25rem; font-size: 0.75rem }
}

/* A day */
.day-editor > .form-error { grid-column: -2 / -1 }
.delete-day { flex: none }
.tiles { display: grid; grid-template-columns: repeat(auto-fill, minmax(min(11rem, 45%), 1fr)); gap: 0.5rem }
.tile { display: flex; justify-content: start; align-items: center; gap: 0.6rem; min-height: 3.6rem; padding: 0.5rem 0.7rem; border: 1px solid var(--border); border-radius: var(--radius); text-align: start; line-height: 1.25; white-space: normal }
.tile:hover { border-color: var(--primary-text) }
.tile small { display: block; color: var(--muted-foreground) }
.tile[aria-pressed=true] { border-color: var(--primary-text); background: var(--selected) }
.tick { display: grid; flex: none; place-items: center; min-width: 1.6rem; height: 1.6rem; padding-inline: 0.35rem; border: 1.5px solid var(--input); border-radius: 1rem; font-size: 0.8rem; font-weight: 650 }
.tick:not(:empty) { border-color: transparent; background: var(--primary); color: var(--primary-foreground) }
.recent { display: grid; gap: 0.4rem }
.recent button { display: flex; justify-content: start; align-items: center; gap: 0.6rem; padding: 0.6rem 0.7rem; border-radius: var(--radius); background: var(--muted); text-align: start; white-space: normal }
.recent button:hover { background: var(--selected) }
.recent svg { flex: none; color: var(--primary-text) }
.route-end { display: flex; align-items: center; gap: 0.5rem; min-height: 2.4rem }
.route-end .leg { margin-inline: auto 2.6rem }
.no-stops { padding: 1rem; border: 1px dashed var(--border); border-radius: var(--radius); color: var(--muted-foreground); text-align: center }
.route { --gap: 0.9rem }
.route > .primary { width: 100% }
/* Where the route is below the tiles, Save day stays at the foot of the window, above any links. */
@media (width < 64rem) {
  :root:has(.day-editor) { scroll-padding-bottom: calc(var(--above-links, 0rem) + 4.5rem) }
  .day-editor { padding-bottom: 3rem }
  .route > .primary { position: fixed; z-index: 2; inset-inline-end: 1rem; bottom: calc(var(--above-links, 0rem) + 0.6rem); width: 12rem; min-height: 2.75rem; box-shadow: 0 0.15rem 0.75rem rgb(0 0 0 / 0.3) }
}
@media (max-width: 48rem) {
  :root { --above-links: calc(3.5rem + env(safe-area-inset-bottom)) }
  .route > .primary { width: calc(100% - 2rem) }
}
.visit-name { flex: 1; min-width: 0; margin-inline: 0.35rem; line-height: 1.25; overflow-wrap: anywhere }
.leg { color: var(--muted-foreground); font-size: 0.875rem; font-variant-numeric: tabular-nums; white-space: nowrap }
.sum { display: grid; gap: 0.35rem; padding-top: 1rem; border-top: 1px solid var(--border) }
.sum > div { display: flex; align-items: center; justify-content: space-between; gap: 1rem; padding-inline: 0.75rem }
.sum dd { margin: 0; font-variant-numeric: tabular-nums }
.sum .total { margin-top: 0.35rem; padding-block: 0.5rem; border-radius: 0.5rem; background: var(--bus); color: var(--on-bus) }
.sum .total > * { color: inherit; font-weight: 650 }
.sum .total dd { font-size: 1.4rem }

/* Repeating a day */
.repeat { max-width: 36rem; overflow-wrap: anywhere }
.repeat input[type=date] { max-width: 12rem }
.weeks label { flex: 1 }
.weeks small { display: block }
.weeks .replaced { color: var(--destructive) }

/* Reviewing */
.person { display: inline-flex; align-items: center; gap: 0.6rem; padding-block: 0.35rem }
/* As a card, a claim that's ready is its name and amount, with the rest close below. */
@container (max-width: 48rem) {
  .next-run tbody tr { padding: 0.5rem 0.75rem }
  .next-run .person { padding-block: 0 }
  .claim-details::before { display: none }
  .claim-details small { display: block }
}
.pay-runs small, .my-claims :is(a, small) { white-space: normal }
.pay-runs .figures { flex: none; text-align: end; font-variant-numeric: tabular-nums }
nav a { position: relative }
.waiting { margin-inline-start: auto; padding-inline: 0.45rem; border-radius: 1rem; background: var(--bus); color: var(--on-bus); font-size: 0.75rem; font-weight: 650 }
@media (max-width: 48rem) { .waiting { position: absolute; top: 0.15rem; inset-inline-start: 55% } }
@media print { .no-print, .card-only, .back-link, .account { display: none } }

/* Signing in */
.doorway { max-width: 28rem; padding-top: 12vh }
.doorway .brand { font-size: 1.4rem }
.sign-in { width: 100% }
.signed-out { visibility: hidden }
.sign-in-again { width: 26rem; border: 0; background: none; box-shadow: none }
.sign-in-again[open] { display: grid; gap: 1rem }
.sign-in-again > .row { order: -1 }
.sign-in-again::backdrop { background: var(--background) }
