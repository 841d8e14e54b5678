.person { display: grid }
.person strong { font-weight: 600 }
.person small { color: var(--muted-foreground) }
.waiting { gap: 0.25rem }
.waiting > * { margin-block: 0 }
