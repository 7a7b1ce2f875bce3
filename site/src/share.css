p { margin: 0.6rem 0 }
textarea { width: 100%; font: 0.85rem monospace; word-break: break-all; resize: none }
