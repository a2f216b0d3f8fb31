/* The gutters hold the scale on one side, and the threshold's flag on the other. */
.chart { margin: 0; padding: .75rem 5.25rem 0 3.25rem; font-size: .8rem; color: var(--muted-foreground) }
.plot { position: relative; height: 15rem }

.tick { position: absolute; inset-inline: 0; border-top: 1px solid var(--border) }
.tick > span { position: absolute; right: calc(100% + .5rem); translate: 0 -50%; white-space: nowrap }

.band {
  position: absolute;
  inset-inline: 0;
  box-sizing: content-box;
  border-top: 2px solid var(--ring);
  border-bottom: 1px dashed var(--muted-foreground);
  background: color-mix(in oklab, var(--ring) 9%, transparent);
}
.flag {
  position: absolute;
  left: 100%;
  translate: 0 -55%;
  padding: .1rem .45rem;
  border-radius: .3rem;
  background: var(--primary);
  color: var(--primary-foreground);
  font-weight: 600;
  white-space: nowrap;
}

/* Shape says whether it was real, and a hollow mark wouldn't have fired, so color is never the only sign. */
.mark { display: inline-block; width: .7rem; height: .7rem; border: 2px solid var(--tone); border-radius: 50%; background: var(--tone); print-color-adjust: exact }
.plot .mark { position: absolute; translate: -50% 50% }
.mark.noisy { --tone: var(--warning-mark) }
.mark.saved { --tone: var(--success-mark); background: var(--card) }
.mark.caught, .mark.missed { z-index: 1; border-radius: 2px; rotate: 45deg }
.mark.caught { --tone: var(--foreground) }
.mark.missed { --tone: var(--destructive); background: var(--card) }
.plot .mark.missed { scale: 1.2; box-shadow: 0 0 0 4px color-mix(in oklab, var(--destructive) 22%, transparent) }

.dates { display: flex; justify-content: space-between; margin-top: .5rem }
figcaption { display: flex; flex-wrap: wrap; justify-content: center; gap: .25rem 1.25rem; margin: .25rem -5.25rem 0 -3.25rem }
figcaption > span { display: inline-flex; align-items: center; gap: .45rem }

@media (width < 40rem) {
  .chart { padding-inline: 2.5rem 0 }
  .plot { height: 12rem }
  .flag { left: auto; right: 0; translate: 0 -100% }
  figcaption { margin-inline: -2.5rem 0 }
}
