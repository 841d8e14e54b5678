.tip { --gap: 0.8rem; overflow-wrap: anywhere }
.tip > header { display: flex; gap: 0.8rem; align-items: start }
.stage { flex: none; margin-inline-start: auto }
.contact { font-size: 0.9rem }
.progress { --gap: 0.45rem; padding-top: 0.9rem; border-top: 1px solid var(--border) }
.editor { width: 36rem }
