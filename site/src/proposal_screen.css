blockquote { margin-inline: 0; padding: .25rem 0 .25rem 1rem; border-inline-start: 3px solid var(--ring); color: var(--foreground); font-size: 1.05rem }
.ending { --gap: .35rem; background: var(--muted) }
.drift, .played-down { --gap: .6rem; background: var(--warning-soft) }
.drift h3 { font-weight: normal; color: var(--muted-foreground) }
