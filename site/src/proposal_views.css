.proposal-cards { display: grid; grid-template-columns: repeat(auto-fill, minmax(min(21rem, 100%), 1fr)); gap: 1rem }
.card { display: grid; gap: .4rem; align-content: start; color: inherit; text-decoration: none; overflow-wrap: anywhere }
.card:hover { border-color: var(--ring) }
.card > * { margin: 0 }
.raise { font-size: 1.35rem; font-weight: 600; color: var(--primary-text) }
