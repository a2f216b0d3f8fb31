.dial { display: flex; flex-wrap: wrap; align-items: end; gap: .75rem 1.5rem }
.dial > label { width: 11rem }
.dial > input { flex: 1 1 14rem; margin-bottom: .4rem }

/* Its width is fixed, or the slider would shift under the pointer as the button's label changed. */
.next-step { display: grid; flex: 0 0 12.5rem; align-items: center; min-height: 2rem }

.hint { display: flex; max-width: none; gap: .5rem; color: var(--muted-foreground) }
.hint > :global(svg) { flex: none; margin-top: .15em; color: var(--warning) }
