/* A hook's label looks like the plate above it. */
.hook {
  display: inline-block;
  min-width: 2.75rem;
  padding: 0.1rem 0.45rem;
  border: 1px solid var(--border);
  border-radius: 4px;
  background: var(--secondary);
  color: var(--foreground);
  font: 600 0.875rem / 1.4 var(--font-stamped);
  text-align: center;
  white-space: nowrap;
}

/* A seal's number looks like its plastic tag, with the hole for the tie. */
.seal {
  display: inline-flex;
  align-items: baseline;
  gap: 0.45rem;
  padding: 0.1rem 0.6rem 0.1rem 0.5rem;
  border: 1px solid color-mix(in srgb, currentColor 35%, transparent);
  border-radius: 1rem 4px 4px 1rem;
  background: var(--selected);
  color: var(--primary-text);
  font: 600 0.875rem / 1.4 var(--font-stamped);
  letter-spacing: 0.04em;
}
.seal::before { content: ""; align-self: center; width: 0.45rem; height: 0.45rem; border: 1px solid; border-radius: 50%; background: var(--card) }
.seal.broken { border-style: dashed; background: none; color: var(--muted-foreground) }
