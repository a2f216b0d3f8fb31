.steps { display: grid; grid-template-columns: repeat(auto-fit, minmax(15rem, 1fr)); gap: 1rem; max-width: none; padding: 0; list-style: none }
.steps > li { margin: 0; align-content: start }
.steps :global(svg) { width: 1.75rem; height: 1.75rem; color: var(--primary-text) }
.steps p { color: var(--muted-foreground) }
