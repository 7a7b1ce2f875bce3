.listing { display: flex; flex-wrap: wrap; align-items: center; border-bottom: 1px solid #d8c9a3 }
.actions { display: flex; margin-left: auto }
.actions button { padding-inline: 0.4rem; color: #6a5f48; font-size: 0.85rem }

.entry {
  display: grid;
  flex: 1 1 11rem;
  grid-template-columns: minmax(1.5rem, auto) minmax(0, 1fr) auto auto;
  align-items: center;
  gap: 0.5rem;
  min-width: 0;
  padding: 0.5rem 0.4rem;
  border-radius: 0;
  text-align: left;
}

.entry:hover { background: #ffbe3d30 }
.entry[aria-current="true"] { background: #ffbe3d60 }
.name { overflow: hidden; color: #28439b; font: italic 1.15rem var(--font-label) }
small { color: #6a5f48 }

.side-c { margin-top: 1.5rem; outline: none }
.tally { margin: 0.5rem 0.4rem; color: #6a5f48 }
.row { margin: 0.5rem 0.4rem }

/* Beside the buttons, a phone has no room for a title and its record on one line. */
@media (max-width: 30rem), (min-width: 44rem) and (max-width: 54rem) {
  .entry { grid-template-columns: minmax(1.5rem, auto) minmax(0, 1fr) auto; gap: 0 0.4rem; padding-block: 0.3rem }
  .entry b, .entry :global(.disc) { grid-row: 1 / 3 }
  .entry :global(.disc) { grid-column: 3 }
  small { grid-area: 2 / 2 }
}
