.note { margin: 0.5rem 0 0; padding-block: 0; padding-inline: 0.75rem 0; border-inline-start: 2px solid var(--input); color: inherit }
.note p { margin: 0; overflow-wrap: anywhere; white-space: pre-line }
.add-note { font-size: 0.8125rem; font-weight: normal }
.verdicts { display: grid; gap: 0.5rem }
.explain:not(:hover) { background: var(--card) }
