h1, .holder { overflow-wrap: anywhere }
.overview { display: grid; gap: 1.25rem }

.facts { display: flex; flex-wrap: wrap; gap: 1rem 3rem; margin: 0 }
.facts dt { color: var(--muted-foreground); font-size: 0.8125rem }
.facts dd { display: flex; align-items: center; min-height: 2rem; margin: 0 }
