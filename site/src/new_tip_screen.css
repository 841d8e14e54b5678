.page { --gap: 1.25rem; width: 100%; max-width: 44rem; margin-inline: auto }
form { gap: 1.4rem }
fieldset { padding: 0; border: 0 }
.problems { display: grid; grid-template-columns: repeat(3, 1fr); gap: 0.5rem }
.problems label { position: relative; display: grid; grid-template-columns: 1fr; gap: 0.4rem; justify-items: center; align-content: center; padding: 0.8rem 0.3rem; border: 1px solid var(--border); border-radius: var(--radius); text-align: center; line-height: 1.2; cursor: pointer }
.problems label:hover { background: var(--muted) }
.problems label:has(:checked) { border-color: var(--primary-text); background: color-mix(in oklab, var(--primary-text) 9%, transparent); box-shadow: 0 0 0 1px var(--primary-text); color: var(--primary-text) }
.problems label:has(:focus-visible) { outline: 2px solid var(--ring); outline-offset: 2px }
.problems input { position: absolute; inset: 0; width: 100%; height: 100%; margin: 0; opacity: 0; cursor: pointer }
.problems :global(svg) { width: 1.5rem; height: 1.5rem }
