.housemates { padding: 0; border: 0 }
.housemates .list { margin-block: 0 }
.housemates small { white-space: normal; overflow-wrap: anywhere }
.choices { --gap: 0.25rem; flex: none }
