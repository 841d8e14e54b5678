.editor { width: 36rem }
.withdrawal { margin: 0 }
