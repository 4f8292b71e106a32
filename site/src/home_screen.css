.stats { display: grid; grid-template-columns: repeat(4, 1fr); column-gap: 1rem; margin-block-end: 2rem }
@media (max-width: 40rem) { .stats { grid-template-columns: repeat(2, 1fr) } }

.key-cards { display: grid; grid-template-columns: repeat(auto-fill, minmax(min(20rem, 100%), 1fr)); gap: 1rem; padding: 0 }
.key-cards li { position: relative; align-items: start; justify-items: start }
.key-cards li:hover { border-color: var(--ring) }
.key-cards a { color: inherit; text-decoration: none }

/* The link covers its whole card. */
.key-cards a::after { content: ""; position: absolute; inset: 0 }

.loan { overflow-wrap: anywhere }
.more { color: var(--primary-text); font-weight: 500 }

.how { margin-block-start: 3rem }
.how h3 { display: flex; align-items: center; gap: 0.5rem; margin-block-end: 0.4rem }
