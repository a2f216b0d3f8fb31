@import "stet/look";

/* The build works out the page's colors from this one. `stet doc PAGE-PARTS.look` has the other settings, and the classes. */
@palette { color: #4f46e5; gray: cool }

.sign-in { width: 100%; max-width: 24rem; margin-inline: auto }
.signed-out { visibility: hidden }
.sign-in-again { width: 26rem; border: 0; background: none; box-shadow: none }
.sign-in-again[open] { display: grid; gap: 1rem }
.sign-in-again > .row { order: -1 }
.sign-in-again::backdrop { background: var(--background) }

/* The top bar and the welcome are night in either theme. */
.night { background: linear-gradient(110deg, #14132e, #26225c); color: var(--foreground) }
.night nav a[aria-current], .night nav a:hover { background: rgb(255 255 255 / 12%) }
.night .count { padding-inline: .45em; border-radius: 1em; background: var(--warning); color: #14132e; font-weight: 600 }

hgroup, h1, dd { min-width: 0; overflow-wrap: anywhere }
h1 a { color: inherit }
.form-card { max-width: 38rem }
.pair { display: grid; grid-template-columns: repeat(auto-fit, minmax(12rem, 1fr)); gap: 1rem; align-items: start }
.choices > label { padding: .75rem; border: 1px solid var(--border); border-radius: var(--radius); cursor: pointer }
.choices > label:has(:checked) { border-color: var(--ring); background: var(--selected) }
.note { white-space: pre-line; overflow-wrap: anywhere }
.facts { display: grid; grid-template-columns: max-content 1fr; gap: .6rem 1.5rem; align-items: baseline; margin: 0 }
.facts > dt { color: var(--muted-foreground); font-weight: normal }
.facts > * { margin: 0 }
