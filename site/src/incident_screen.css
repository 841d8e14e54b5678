.back { display: inline-flex; gap: 0.4rem; align-items: center; width: fit-content; color: var(--muted-foreground); text-decoration: none }
.household h2 { display: flex; gap: 0.45rem; align-items: center; color: var(--primary-text); font: 700 0.8rem var(--font-sans); letter-spacing: 0.06em; text-transform: uppercase }
figure { display: grid; gap: 0.6rem; margin: 0 }
figure + figure { padding-top: 1rem; border-top: 1px dashed var(--border) }
figcaption { display: flex; flex-wrap: wrap; gap: 0.2rem 1rem; justify-content: space-between; color: var(--foreground); font-size: 0.9rem }
.contact { display: inline-flex; gap: 0.4rem; align-items: center; overflow-wrap: anywhere }
.nearby { --gap: 0.4rem }
