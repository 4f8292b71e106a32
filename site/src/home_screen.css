.stats { margin-block-end: 2rem }

.key-cards { display: grid; grid-template-columns: repeat(auto-fill, minmax(min(20rem, 100%), 1fr)); gap: 1rem; padding: 0 }
.key-cards li { position: relative; align-items: start; justify-items: start }
.key-cards li:hover { border-color: var(--ring) }
.key-cards a { color: inherit; text-decoration: none }

/* The link covers its whole card. */
.key-cards a::after { content: ""; position: absolute; inset: 0 }
