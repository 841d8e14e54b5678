.houses { display: flex; flex-wrap: wrap; gap: 0.25rem }
.houses span { display: grid; place-items: center; width: 2rem; height: 2rem; border: 1px solid transparent; border-radius: var(--radius) }
.houses :global(svg) { width: 1.15rem; height: 1.15rem }
.houses .own { background: var(--foreground); color: var(--background) }
.houses .lit { background: color-mix(in oklab, var(--success) 16%, transparent); color: var(--success) }
.houses .unlit { border: 1px dashed var(--muted-foreground); color: var(--muted-foreground) }
.run { display: inline-block }
