.alert { margin-block: 0 }

/* If it were centered, the field would jump whenever the warning came or went. */
.household { max-height: 88dvh; margin-block-start: 6dvh }
