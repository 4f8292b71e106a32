progress { width: 100% }
.filters { gap: 0.5rem 1.25rem }
.filters input[type=search] { flex: 0 1 12rem; width: 12rem }
.round { padding: 0; list-style: none }
