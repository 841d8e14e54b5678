fieldset { --gap: 0.7rem; min-width: 0; padding: 0; border: 0 }
.ends { display: grid; grid-template-columns: repeat(auto-fit, minmax(min(14rem, 100%), 1fr)); gap: 0.6rem 1rem }
.boxes { display: grid; grid-template-columns: repeat(auto-fill, minmax(3.7rem, 1fr)); gap: 0.3rem }
.year { grid-column: 1 / -1; font-size: 0.8rem }
.boxes label { position: relative; display: grid; grid-template-columns: 1fr; place-items: center; align-content: center; min-height: 2.6rem; border: 1px solid var(--border); border-radius: var(--radius); font-size: 0.85rem; white-space: nowrap; cursor: pointer }
.boxes label:hover { background: var(--muted) }
.boxes label:has(:checked) { border-color: var(--primary-text); background: color-mix(in oklab, var(--primary-text) 9%, transparent); box-shadow: 0 0 0 1px var(--primary-text); color: var(--primary-text); font-weight: 600 }
.boxes label:has(:disabled) { border-color: transparent; background: color-mix(in oklab, var(--success) 16%, transparent); box-shadow: none; color: var(--success); opacity: 1 }
.boxes label:has(:focus-visible) { outline: 2px solid var(--ring); outline-offset: 2px }
.boxes input { position: absolute; inset: 0; width: 100%; height: 100%; margin: 0; opacity: 0; cursor: inherit }
.chosen { margin: 0 }
