.row-link { color: inherit; font-weight: 500; text-decoration: none }
