.person { display: grid }
.person strong { font-weight: 600 }
.person small { color: var(--muted-foreground) }
