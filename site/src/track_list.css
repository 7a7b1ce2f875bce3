.listing { display: flex; align-items: center; border-bottom: 1px solid #d8c9a3 }
.actions { display: flex; margin-left: auto }
.actions button { padding-inline: 0.5rem; color: #6a5f48; font-size: 0.85rem }

.entry {
  display: grid;
  grid-template-columns: 1.5rem 1fr auto auto;
  align-items: center;
  gap: 0.5rem;
  width: 100%;
  padding: 0.5rem 0.4rem;
  border-radius: 0;
  text-align: left;
}

.entry:hover { background: #ffbe3d30 }
.entry[aria-current="true"] { background: #ffbe3d60 }
.name { color: #28439b; font: italic 1.15rem var(--font-label) }
small { color: #6a5f48 }

.side-c { margin-top: 1.5rem }
.tally { margin: 0.5rem 0.4rem; color: #6a5f48 }
.row { margin: 0.5rem 0.4rem }
