textarea { min-height: 7rem }
small { display: block; margin-top: 0.3rem; color: var(--muted-foreground) }
.threshold { --gap: 0.7rem; padding: 1rem; border-radius: var(--radius); background: var(--muted) }
.threshold input { width: 6rem }
.threshold small { margin: 0 }
