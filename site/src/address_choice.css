.house { --gap: 0.35rem }
.house > .row { min-height: 1.6rem }
.alert, .similar { margin-block: 0 }
