.clue { display: grid; grid-template-columns: auto 1fr; gap: 0.5rem; margin: 0; color: var(--muted-foreground); overflow-wrap: anywhere }
.clue > :global(svg) { margin-block-start: 0.15rem }
