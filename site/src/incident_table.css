.row-link { display: inline-flex; gap: 0.6rem; align-items: center; font-weight: 600 }
.row-link :global(svg) { color: var(--primary-text) }
