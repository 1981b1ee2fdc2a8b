@import "stet/look";

/* Bottle green and steel, which leaves red, amber and blue to the three kinds of stop. */
@palette { color: #14684f; gray: cool }

/* Each kind of stop has a color. Whatever has its class can use that as a fill, a wash or text. */
.fault { --kind: #d92d20; --kind-ink: #fff; --kind-text: light-dark(#b42318, #ff9c92) }
.no-bottles { --kind: #f5a623; --kind-ink: #301c00; --kind-text: light-dark(#8a5200, #f8c468) }
.no-room { --kind: #2570d4; --kind-ink: #fff; --kind-text: light-dark(#1b59ad, #93bdf8) }
.running { --kind: #17805c; --kind-ink: #fff; --kind-text: light-dark(#136c4d, #6fd6ad) }
.fault, .no-bottles, .no-room, .running { --kind-wash: color-mix(in oklab, var(--kind) 13%, var(--card)) }
.badge.reason { color: var(--kind-text); background: var(--kind-wash) }

.line-header { column-gap: 2rem; justify-content: space-between }
.panels { display: grid; grid-template-columns: minmax(0, 1fr); gap: 2rem }
.stations { display: grid; grid-template-columns: repeat(auto-fill, minmax(min(26rem, 100%), 1fr)); gap: 1.5rem }
.period-bar h2 { margin: 0; font-size: 1.25rem }
.period-bar input { width: auto }
@media (width < 40rem) { .period-bar .end { margin-inline-start: 0 } }
.set-up { display: grid; grid-template-columns: minmax(0, 1fr); align-items: start; gap: 3rem }
@media (width >= 60rem) { .set-up { grid-template-columns: minmax(0, 1fr) 21rem } }
/* A long refusal goes under the field for a new machine, and doesn't squeeze it. */
.set-up form.row > :first-child { min-width: 14rem }
.caption { margin: 0 0 0.5rem; color: var(--muted-foreground); font-size: 0.875rem; font-weight: 500 }
.field-pair { display: grid; grid-template-columns: repeat(auto-fit, minmax(min(13rem, 100%), 1fr)); gap: 1rem }
.me { display: flex; align-items: center; gap: 0.5rem; color: inherit; text-decoration: none }
.short-form { max-width: 28rem }

.sign-in { width: 100%; max-width: 24rem; margin-inline: auto }
main > .sign-in { margin-top: 8vh }
.sign-in h1 { display: flex; align-items: center; gap: 0.5rem; font-size: 1.5rem }
.sign-in h1 svg { color: var(--primary-text) }
.signed-out { visibility: hidden }
.sign-in-again { width: 26rem; border: 0; background: none; box-shadow: none }
.sign-in-again[open] { display: grid; gap: 1rem }
.sign-in-again > .row { order: -1 }
.sign-in-again::backdrop { background: var(--background) }
fieldset[name=code] { display: contents }
