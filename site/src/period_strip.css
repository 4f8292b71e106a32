figure { display: grid; gap: 0.4rem; margin: 0; color: var(--muted-foreground); font-size: 0.8125rem; print-color-adjust: exact }
figcaption { gap: 0.25rem 1.25rem }
figcaption i { display: inline-block; width: 0.7rem; height: 0.7rem; margin-inline-end: 0.4rem; border-radius: 2px }

.strip { position: relative; isolation: isolate; height: 1.75rem; overflow: hidden; border-radius: 6px }

/* Each mark is placed by itself, so one that's widened to --least moves no other, and stays inside
   the strip. A mark only leaves a gap before it if it has room. Otherwise it overlaps its neighbor,
   so that no seam shows. */
.strip > * {
  --gap: clamp(-1px, var(--share) - 0.75rem, 2px);
  --width: max(var(--share) - var(--gap), var(--least, 0px));
  position: absolute;
  inset-block: 0;
  inset-inline-start: clamp(0%, var(--start) + (var(--share) + var(--gap) - var(--width)) / 2, 100% - var(--width));
  width: var(--width);
}
.strip > :first-child { --gap: 0px }

/* Even a minute has to show among years. Where marks meet, a mismatch's comes first. */
.strip > .cover-lent { --least: 0.4rem; z-index: 1 }
.strip > .cover-unrecorded { --least: 0.6rem; z-index: 2 }

.cover-sealed { background: color-mix(in srgb, var(--success-mark) 55%, var(--card)) }
.cover-lent { background: color-mix(in srgb, var(--primary) 60%, var(--card)) }
.cover-unconfirmed { background: var(--accent) }

/* The stripes tell it apart without color. */
.cover-unrecorded {
  background: repeating-linear-gradient(135deg, var(--destructive) 0 5px, var(--destructive-soft) 5px 7px);
}
