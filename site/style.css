@import "stet/look";

/* The green of a highway sign, with the yellow of a school bus for what's payable. */
@palette { color: #14684a; gray: warm }

:root { --radius: 0.6rem; --bus: #f6c33b; --on-bus: #2b2100 }

.brand { display: flex; align-items: center; gap: 0.6rem; font-weight: 650; text-decoration: none; color: inherit }
.brand-mark { display: grid; place-items: center; width: 2rem; height: 2rem; border-radius: 0.5rem; background: var(--bus); color: var(--on-bus) }
.brand-mark svg { color: inherit }
.account { justify-content: space-between }
.account a { display: flex; align-items: center; gap: 0.5rem; color: inherit; text-decoration: none }
.narrow-form { max-width: 28rem }
.back-link { display: inline-flex; align-items: center; gap: 0.35rem; width: fit-content; color: var(--muted-foreground); text-decoration: none }
.with-aside { display: grid; gap: 1.5rem; align-items: start }
@media (min-width: 64rem) { .with-aside { grid-template-columns: minmax(0, 1fr) 23rem } }

/* Distances */
.distance-fields { display: grid; grid-template-columns: repeat(auto-fill, minmax(17rem, 1fr)); gap: 0.6rem 2.5rem }
.distance-fields label { grid-template-columns: 1fr 6.5rem; align-items: center; gap: 0.75rem }
.distance-fields input { min-width: 0; text-align: end; font-variant-numeric: tabular-nums }
.mileage-chart { max-height: 72vh }
.mileage-chart th { white-space: normal }
.mileage-chart td:has(.same-school) { background: var(--muted); color: var(--muted-foreground) }
.mileage-chart .badge { text-decoration: none }
.school-name { font-weight: 550 }
.base-school { display: flex; flex-wrap: wrap; align-items: end; gap: 0.5rem 1.5rem; padding-bottom: 1.25rem; border-bottom: 1px solid var(--border) }
.base-school > div { flex: 0 1 17rem }
.commute { padding-bottom: 0.45rem }
.privacy-note { --gap: 0.75rem; padding: 1.25rem; border-radius: var(--radius); background: var(--selected) }
.privacy-note h2 { display: flex; align-items: center; gap: 0.5rem; color: var(--primary-text) }

/* Signing in */
.doorway { max-width: 28rem; padding-top: 12vh }
.doorway .brand { font-size: 1.4rem }
.sign-in { width: 100% }
.signed-out { visibility: hidden }
.sign-in-again { width: 26rem; border: 0; background: none; box-shadow: none }
.sign-in-again[open] { display: grid; gap: 1rem }
.sign-in-again > .row { order: -1 }
.sign-in-again::backdrop { background: var(--background) }
fieldset[name=code] { display: contents }
