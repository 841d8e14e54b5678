.waiting { gap: 0.25rem }
.waiting > * { margin-block: 0 }
