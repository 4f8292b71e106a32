.timeline { margin-block-start: 1rem; padding: 0; list-style: none }
.timeline > li { position: relative; margin: 0; padding-block-end: 1.5rem; padding-inline-start: 3rem; break-inside: avoid }

/* A line joins each entry to the one before it, and is broken where their seals don't match. */
.timeline > li:not(:last-child)::before {
  content: "";
  position: absolute;
  inset-block: 2rem 0;
  inset-inline-start: calc(1rem - 1px);
  border-inline-start: 2px solid var(--success-mark);
}
.timeline > li:has(> .between)::before { border-inline-start: 2px dashed var(--destructive) }

.dot {
  position: absolute;
  inset-inline-start: 0;
  display: grid;
  place-items: center;
  width: 2rem;
  height: 2rem;
  border-radius: 50%;
  background: var(--primary);
  color: var(--primary-foreground);
  print-color-adjust: exact;
}
.dot.quiet { background: var(--secondary); color: var(--muted-foreground) }

.entry { display: flex; flex-wrap: wrap; align-items: start; gap: 0.5rem 2rem }
.what { flex: 1 1 18rem; overflow-wrap: anywhere }
.what h3 { margin: 0; font: 600 1em / 1.3 var(--font-sans) }
.what p { margin: 0.25rem 0 0 }
.seals { display: flex; flex-wrap: wrap; gap: 0.25rem 1rem; margin: 0; color: var(--muted-foreground); font-size: 0.8125rem }
.between { margin-block-start: 1.25rem }
