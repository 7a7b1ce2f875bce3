p { margin: 0.6rem 0 }
.later { margin-top: 1.5rem }
b { padding: 0.1rem 0.35rem; border-radius: 4px; background: #1b183020 }
.record { background: var(--record) }
.play { background: var(--play) }
.rewind { background: var(--rewind) }
