.oxide { fill: #6b3f26 }
.slack { fill: #54301d }
.cells { clip-path: url(#ribbon) }

.cell { color: var(--ink) }
.cell rect { fill: var(--paper); transition: fill 150ms }
.cell text { fill: currentColor; font-size: 11px; font-weight: 700; opacity: 0.7 }
.blank { color: #dcb294 }
.blank rect { fill: #54301d }

.head { fill: var(--record) }
.frame { fill: none; stroke: var(--record); stroke-width: 4 }
.head text { fill: var(--ink); font-size: 12px; font-weight: 800; letter-spacing: 1px; text-anchor: middle }
