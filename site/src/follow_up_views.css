textarea { min-height: 6rem }
.message { white-space: pre-wrap }
form small { display: block; margin-top: 0.3rem }
.note { --gap: 0.4rem; padding: 0.9rem 1rem; border-radius: var(--radius); background: var(--muted) }
