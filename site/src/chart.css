/* The gutters hold the scale on one side, and the threshold's flag on the other. */
.chart {
  --start: calc(var(--scale-width) + 1rem);
  --end: calc(var(--flag-width) + 2rem);
  margin: 0;
  padding: .75rem var(--end) 0 var(--start);
  font-size: .8rem;
  color: var(--muted-foreground);
}
.plot { position: relative; height: 15rem }

.tick { position: absolute; inset-inline: 0; border-top: 1px solid var(--border) }
.tick > span { position: absolute; right: calc(100% + .5rem); translate: 0 -50%; white-space: nowrap }

.band {
  position: absolute;
  inset-inline: 0;
  box-sizing: content-box;
  translate: 0 1.5px;
  border-top: 2px solid var(--ring);
  border-bottom: 1px dashed var(--muted-foreground);
  background: color-mix(in oklab, var(--ring) 9%, transparent);
}
.flag {
  position: absolute;
  left: 100%;
  translate: 0 -55%;
  padding: .1rem .45rem;
  border-radius: .3rem;
  background: var(--primary);
  color: var(--primary-foreground);
  font-weight: 600;
  white-space: nowrap;
}

/* Shape says whether it was real, and a hollow mark wouldn't have fired, so color is never the only sign. */
.mark { display: inline-block; width: .7rem; height: .7rem; border: 2px solid var(--tone); border-radius: 50%; background: var(--tone); print-color-adjust: exact }
.plot .mark { position: absolute; translate: -50% 50% }
.mark.noisy { --tone: var(--warning-mark) }
.mark.saved { --tone: var(--success-mark); background: var(--card) }
.mark.caught, .mark.missed { z-index: 1; border-radius: 2px; rotate: 45deg }
.mark.caught { --tone: var(--foreground) }
.mark.missed { --tone: var(--destructive); background: var(--card) }
.plot .mark.missed { scale: 1.2; box-shadow: 0 0 0 4px color-mix(in oklab, var(--destructive) 22%, transparent) }

/* An unlabelled alarm is a triangle. A hollow one has a smaller one cut out of it. */
.mark.unlabelled_firing, .mark.unlabelled_silenced { --tone: var(--primary-text); width: .85rem; height: .8rem; border-radius: 0; background: var(--tone) }
.mark.unlabelled_firing { clip-path: polygon(50% 0, 100% 100%, 0 100%) }
.mark.unlabelled_silenced { clip-path: polygon(evenodd, 50% 0, 100% 100%, 0 100%, 50% 0, 50% 36%, 26% 84%, 74% 84%, 50% 36%) }

.dashes { width: 1.25rem; border-top: 1px dashed }
.dates { display: flex; justify-content: space-between; margin-top: .5rem }
figcaption { display: flex; flex-wrap: wrap; justify-content: center; gap: .25rem 1.25rem; margin: .25rem calc(-1 * var(--end)) 0 calc(-1 * var(--start)) }
figcaption > span { display: inline-flex; align-items: center; gap: .45rem }

@media (width < 40rem) {
  .chart { --end: 0px }
  .plot { height: 12rem }
  .flag { left: auto; right: 0; translate: 0 -100% }
}
