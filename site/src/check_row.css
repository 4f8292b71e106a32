li {
  display: flex;
  flex-wrap: wrap;
  align-items: center;
  gap: 0.5rem 1rem;
  margin: 0;
  padding: 0.75rem;
  border-block-start: 1px solid var(--border);
}

/* A number that's typed in the wrong row can't be taken back, so the current row stands out. */
li:focus-within { background: var(--selected) }

.which { display: grid; flex: 1 1 12rem; justify-items: start; overflow-wrap: anywhere }
.which a { color: inherit; font-weight: 500; text-decoration: none }
.which a:hover { text-decoration: underline }

.reading { display: flex; flex: 0 1 26rem; flex-direction: row; align-items: center; gap: 0.5rem }
.reading > :first-child { flex: 1; min-width: 0; margin: 0 }
form.reading { flex-wrap: wrap; align-items: start }
form.reading :global(.form-error), .emptied { flex-basis: 100% }
