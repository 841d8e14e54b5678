.person { display: grid }
.person strong { font-weight: 600 }
.person small { color: var(--muted-foreground) }
.stated { margin-inline-start: 0.6rem; color: var(--muted-foreground) }
