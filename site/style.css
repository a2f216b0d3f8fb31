@import "stet/look";

/* The build works out the page's colors from this one. `stet doc PAGE-PARTS.look` has the other settings, and the classes. */
@palette { color: #4f46e5; gray: cool }

.sign-in { width: 100%; max-width: 24rem; margin-inline: auto }
.signed-out { visibility: hidden }
.sign-in-again { width: 26rem; border: 0; background: none; box-shadow: none }
.sign-in-again[open] { display: grid; gap: 1rem }
.sign-in-again > .row { order: -1 }
.sign-in-again::backdrop { background: var(--background) }
fieldset[name=code] { display: contents }

.form-card { max-width: 38rem }
.pair { display: grid; grid-template-columns: repeat(auto-fit, minmax(12rem, 1fr)); gap: 1rem; align-items: start }
.choices > label { padding: .75rem; border: 1px solid var(--border); border-radius: var(--radius); cursor: pointer }
.choices > label:has(:checked) { border-color: var(--ring); background: var(--selected) }
.note { white-space: pre-line; overflow-wrap: anywhere }
.facts { display: grid; grid-template-columns: max-content 1fr; gap: .6rem 1.5rem; margin: 0 }
.facts > dt { color: var(--muted-foreground); font-weight: normal }
.facts > * { margin: 0 }
.dial { display: flex; flex-wrap: wrap; align-items: end; gap: .75rem 1.5rem }
.dial > label { width: 11rem }
.dial > input { flex: 1 1 14rem; margin-bottom: .4rem }
.hint { display: flex; gap: .5rem; color: var(--muted-foreground) }
.hint > svg { flex: none; margin-top: .15em; color: var(--warning) }
.drift { background: var(--warning-soft) }
