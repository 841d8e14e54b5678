.streets { display: grid; grid-template-columns: repeat(auto-fill, minmax(min(19rem, 100%), 1fr)); gap: 1rem; align-items: start }
.street { gap: 0.15rem; overflow-wrap: anywhere }
.street > *, .street h2 { margin-block: 0 }
.street > header { flex-wrap: nowrap; align-items: start }
.street-actions { flex: none; gap: 0 }
.street > .list { max-height: 22rem; overflow-y: auto }
.street > .list:not(:empty) { margin-top: 0.5rem }
