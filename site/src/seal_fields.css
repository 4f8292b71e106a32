.seal-input { font-family: var(--font-stamped); font-size: 1.0625rem; letter-spacing: 0.08em }
.seal-input::placeholder { font: 0.875rem var(--font-sans); letter-spacing: normal }
