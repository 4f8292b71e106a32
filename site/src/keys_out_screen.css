.row-link { color: inherit; font-weight: 500; text-decoration: none }

/* Otherwise one long word could push the due times off a printed sheet. */
.row-link, .name { overflow-wrap: anywhere }
