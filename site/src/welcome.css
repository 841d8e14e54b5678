.welcome { display: grid; gap: 2rem 4rem; max-width: 64rem; margin-inline: auto; padding: 1.5rem 1.25rem 3rem; align-items: center }
.masthead { display: flex; gap: 0.6rem; align-items: center; justify-content: center; padding-block: 0.5rem 1rem; border-bottom: 4px double var(--foreground); font: 700 2rem var(--font-heading) }
.masthead :global(svg) { width: 2rem; height: 2rem; color: var(--primary-text) }
h1 { font-size: clamp(2.1rem, 5vw, 3.4rem); line-height: 1.08 }
hgroup p { margin-top: 1rem; font-size: 1.15rem }
.steps { display: grid; gap: 2rem; margin: 0; padding: 2rem 0 0; border-top: 1px solid var(--border); list-style: none }
.steps li { display: grid; gap: 0.4rem; align-content: start; margin: 0 }
.steps :global(svg) { width: 1.6rem; height: 1.6rem; color: var(--primary-text) }
.steps p { color: var(--muted-foreground) }

@media (min-width: 48rem) {
  .welcome { grid-template-columns: 1fr 24rem; row-gap: 3rem }
  .masthead, .steps { grid-column: 1 / -1 }
  .steps { grid-template-columns: repeat(3, 1fr) }
}
