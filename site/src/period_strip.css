figure { display: grid; gap: 0.4rem; margin: 0; color: var(--muted-foreground); font-size: 0.8125rem; print-color-adjust: exact }
figcaption { gap: 0.25rem 1.25rem }
figcaption i { display: inline-block; width: 0.7rem; height: 0.7rem; margin-inline-end: 0.4rem; border-radius: 2px }

.strip { display: flex; height: 1.75rem; overflow: hidden; border-radius: 6px }
.strip > * + * { box-shadow: inset 2px 0 var(--card) }

.cover-sealed { background: color-mix(in srgb, var(--success-mark) 55%, var(--card)) }
.cover-lent { background: color-mix(in srgb, var(--primary) 60%, var(--card)) }
.cover-unconfirmed { background: var(--accent) }

/* Even an hour has to show among years, and the stripes tell it apart without color. */
.cover-unrecorded {
  min-width: 0.6rem;
  background: repeating-linear-gradient(135deg, var(--destructive) 0 5px, var(--destructive-soft) 5px 7px);
}
