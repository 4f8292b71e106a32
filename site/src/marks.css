/* A hook's label looks like the plate above it. */
.hook {
  display: inline-block;
  min-width: 2.75rem;
  padding: 0.1rem 0.45rem;
  border: 1px solid var(--border);
  border-radius: 4px;
  background: var(--secondary);
  color: var(--foreground);
  font: 600 0.875rem / 1.4 var(--font-stamped);
  text-align: center;
  white-space: nowrap;
}
