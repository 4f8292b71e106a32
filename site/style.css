@import "stet/look";

/* Ledger ink on warm paper. Red is kept for the periods that no seal accounts for. */
@palette { color: #1f4e79; gray: warm }

:root {
  --font-heading: "Iowan Old Style", "Palatino Linotype", Charter, Georgia, serif;
  --font-stamped: ui-monospace, "SF Mono", Menlo, Consolas, monospace;
}

.brand { font-family: var(--font-heading) }
@media (min-width: 48rem) { .shell nav .badge { padding-inline: 0.45rem; border-radius: 1rem; background: var(--destructive-fill); color: var(--destructive-foreground) } }
.account { display: flex; align-items: center; gap: 0.5rem; color: inherit; text-decoration: none }

/* A screen of prose and short rows is easier to read in a narrower column than a table needs. */
main:has(.reading-width) { max-width: 58rem; margin-inline: auto; padding-inline: clamp(1rem, 3vw, 2rem); width: 100% }
.short-form input { width: 100% }
.short-form { max-width: 36rem }
@media print { .screen-only { display: none } }

.doorstep { max-width: 28rem; padding-block-start: 12vh }
.doorstep > .brand { display: flex; align-items: center; gap: 0.5rem; font-size: 1.25rem; text-decoration: none }

.signed-out { visibility: hidden }
.sign-in-again { width: 26rem; border: 0; background: none; box-shadow: none }
.sign-in-again[open] { display: grid; gap: 1rem }
.sign-in-again > .row { order: -1 }
.sign-in-again::backdrop { background: var(--background) }
fieldset[name=code] { display: contents }
