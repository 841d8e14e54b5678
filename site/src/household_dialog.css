.house { --gap: 0.35rem }
