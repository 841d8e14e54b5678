.back { display: inline-flex; gap: 0.4rem; align-items: center; width: fit-content; color: var(--muted-foreground); text-decoration: none }
figure { position: relative; display: grid; gap: 0.7rem; margin: 0; padding-inline-start: 3.6rem }
figure::before { content: "“" / ""; position: absolute; top: 0.9rem; inset-inline-start: 1.1rem; color: var(--primary-text); font: 700 3.4rem/1 var(--font-heading) }
figcaption { display: flex; flex-wrap: wrap; gap: 0.2rem 1rem; justify-content: space-between; color: var(--foreground); font-size: 0.9rem }
.contact { display: inline-flex; gap: 0.4rem; align-items: center; overflow-wrap: anywhere }
.nearby { --gap: 0.4rem }
.quote-weeks { margin: 0; font-size: 0.9rem }
.week-counts { --gap: 0.7rem }
.week-counts dl { display: grid; grid-template-columns: repeat(auto-fill, minmax(3.9rem, 1fr)); gap: 0.3rem; margin: 0 }
.week-counts dl > div { padding: 0.35rem 0.2rem; border-radius: var(--radius); background: var(--muted); text-align: center }
.week-counts dt { color: var(--muted-foreground); font-size: 0.8rem; font-weight: 400 }
.week-counts dd { margin: 0; color: var(--primary-text); font-size: 1.15rem; font-weight: 700 }
.nearby small { white-space: normal }
