.welcome { display: grid; grid-template-columns: repeat(auto-fit, minmax(min(22rem, 100%), 1fr)); min-height: 100dvh }
.pitch { display: grid; align-content: center; gap: 1rem; padding: clamp(1.5rem, 6vw, 5rem) }
.pitch > * { margin: 0 }
.pitch :global(svg) { width: 3rem; height: 3rem; color: var(--warning) }
.pitch h1 { font-size: clamp(1.9rem, 4vw, 3rem); line-height: 1.1 }
.pitch p { max-width: 28rem; font-size: 1.1rem; color: var(--muted-foreground) }
.door { display: grid; align-content: center; padding: 1.5rem }
