.mismatch {
  display: grid;
  gap: 0.6rem;
  padding: 1rem 1.25rem;
  border-radius: var(--radius);
  background: var(--destructive-soft);
  print-color-adjust: exact;
}
.mismatch p { margin: 0 }

h3 { display: flex; align-items: center; gap: 0.5rem; margin: 0; color: var(--destructive); font: 600 1rem var(--font-sans) }

.explained { background: var(--warning-soft) }
.explained h3 { color: var(--warning) }
.badge { background: var(--card) }
