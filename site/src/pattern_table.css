.marks { display: flex; flex-wrap: wrap; gap: 0.25rem; align-items: center; min-height: 2.5rem }
.mark { display: inline-flex; gap: 0.3rem; align-items: center; padding: 0.3rem 0.45rem; border-radius: var(--radius); background: color-mix(in oklab, var(--primary-text) 12%, transparent); color: var(--primary-text); font-weight: 700; text-decoration: none }
.mark:hover { background: color-mix(in oklab, var(--primary-text) 22%, transparent) }
p { margin-top: 0.75rem }
