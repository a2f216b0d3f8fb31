.woke { display: inline-flex; vertical-align: middle; color: var(--primary-text) }

.cases { list-style: none; margin: 0; padding: 0 }
.cases > li { display: grid; grid-template-columns: fit-content(40%) 1fr; gap: .75rem; padding-block: .6rem; border-top: 1px solid var(--border) }
.peak { min-width: 5.5rem; overflow-wrap: anywhere; font-variant-numeric: tabular-nums }
.cases p { margin: 0 }
.about { display: flex; flex-wrap: wrap; align-items: center; gap: .15rem .5rem }
.about a { color: inherit }
.cases .present { margin-top: .25rem; font-size: .875rem; overflow-wrap: anywhere }
