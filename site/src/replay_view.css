.outcomes { display: grid; grid-template-columns: repeat(auto-fit, minmax(min(20rem, 100%), 1fr)); gap: 1rem; align-items: start }
.outcome { --tone: var(--success); border-top: 3px solid var(--tone) }
.outcome.missed { --tone: var(--destructive) }
.outcome.unlabelled { --tone: var(--primary-text) }
.outcome.is-clear { --tone: var(--muted-foreground) }
.outcome h2 { display: flex; align-items: center; gap: .5rem; font-size: 1.35rem; color: var(--tone) }
.outcome > button { align-self: start; justify-self: start }
