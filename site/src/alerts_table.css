.bar { display: inline-flex; width: 5rem; height: .45rem; border-radius: 1rem; overflow: hidden; background: var(--accent); vertical-align: middle }
.bar > span { background: var(--warning-mark) }
.bar + .figure { display: inline-block; min-width: 2.25rem; text-align: end }

/* This lifts them above the link that covers their row. */
.headroom, .to-label { position: relative; z-index: 1 }
