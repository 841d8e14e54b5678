.badges { display: grid; flex: none; gap: 0.3rem; justify-items: end }
.progress { --gap: 0.45rem; padding-top: 0.9rem; border-top: 1px solid var(--border) }
h3 { margin: 0; font-size: 1rem }
.open h3 { color: var(--success) }
dl { display: grid; grid-template-columns: 1fr; gap: 0.35rem; margin: 0; font-size: 0.9rem }
dl > div { display: flex; flex-wrap: wrap; gap: 0 1rem; justify-content: space-between }
dt { color: var(--foreground); font-weight: 500 }
dd { margin: 0 }
