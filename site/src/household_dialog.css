.house { --gap: 0.35rem }
.house > .row { min-height: 1.6rem }
.alert, .similar { margin-block: 0 }

/* If it were centered, the field would jump whenever the warning came or went. */
.household { max-height: 88dvh; margin-block-start: 6dvh }

.housemates { padding: 0; border: 0 }
.housemates .list { margin-block: 0 }
.housemates small { white-space: normal; overflow-wrap: anywhere }
.choices { --gap: 0.25rem; flex: none }
