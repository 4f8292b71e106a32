article + article { margin-block-start: 1rem }
h2 { margin: 0; overflow-wrap: anywhere }

.bounds { display: grid; grid-template-columns: auto 1fr; gap: 0.5rem; margin: 0; color: var(--muted-foreground) }
p > :global(svg) { margin-block-start: 0.15rem }
.bounds + :global(.clue) { margin-block-start: -0.6rem }
