main {
  display: grid;
  grid-template:
    "heading desk" auto
    "easel desk" minmax(0, 1fr)
    "answer desk" auto / minmax(0, 1fr) clamp(20rem, 35vw, 27rem);
  gap: 1rem 3rem;
  min-width: 0;
}

.heading { grid-area: heading; display: flex; align-items: center; gap: 0.75rem }
.heading button { flex: none; margin-left: auto }
h2 { margin: 0; padding: 0.2rem 0.5rem; border-radius: 6px; color: var(--ink); background: var(--paper); font: 800 1rem var(--font-sans) }
input { flex: 1; width: 0; color: var(--paper); background: var(--ink); font: italic 700 1.4rem var(--font-label) }

.answer { grid-area: answer }

.desk {
  grid-area: desk;
  align-self: center;
  display: grid;
  gap: 1rem;
  padding: 1rem;
  border: 1px solid #ffffff14;
  border-radius: 16px;
  background: var(--panel);
  user-select: none;
}

.palette { display: grid; grid-template-columns: repeat(3, 1fr); gap: 0.25rem }
.palette p { display: none; grid-column: 1 / -1; margin: 0; color: var(--faded) }
.palette b { color: var(--paper) }
.swatch { display: flex; align-items: center; justify-content: start; gap: 0.4rem; min-width: 0; padding: 0.3rem; border-radius: 8px; font-size: 0.85rem; line-height: 1.1; text-align: left }
.swatch i { flex: none; width: 2.25rem; aspect-ratio: 1; overflow: hidden; border-radius: 5px; font-style: normal }
.swatch:hover { background: #ffffff14 }
.swatch[aria-pressed="true"] { color: var(--ink); background: var(--rewind) }

.sizes { display: grid; grid-template-columns: repeat(4, minmax(0, 1fr)); gap: 0.5rem }
.sizes label { gap: 0.15rem; color: var(--faded); font-size: 0.85rem }
select { width: 100%; min-width: 0; color: var(--paper); background-color: var(--ink) }

.tape { display: flex; align-items: center; gap: 0.5rem }
.tape p { margin: 0; color: var(--faded); font-size: 0.85rem }
.oxide { flex: 1; display: grid; grid-template-columns: repeat(6, 1fr); gap: 4px; padding: 4px; background: #6b3f26 }
.cell { display: grid; place-items: center; height: 2.6rem; min-height: 0; padding: 0; border-radius: 6px; color: var(--ink); background: var(--paper) }
.cell svg { width: 1.6rem; height: 1.6rem }
.blank { color: #dcb294; background: #54301d }

.tools { display: flex; align-items: center; gap: 0.4rem }
.check { --face: var(--play); flex: 1 }
.save { --face: var(--record); flex: 1 }

/* On a small screen, the palette is one row, and only the paint in use is named. */
@media (max-width: 56rem), (max-height: 36rem) {
  main { grid-template-columns: minmax(0, 1fr) clamp(17.5rem, 45vw, 22rem); gap: 0.35rem 0.75rem }
  .heading { gap: 0.35rem }
  h2 { padding: 0.15rem 0.35rem; font-size: 0.75rem }
  input { padding-inline: 0.4rem; font-size: 1rem }
  .desk { gap: 0.5rem; padding: 0.4rem 0.3rem 0.6rem; border-radius: 12px }
  .palette { grid-template-columns: repeat(9, 1fr); gap: 0.15rem 0 }
  .palette p { display: block; font-size: 0.8rem }
  .swatch { min-height: 0; padding: 3px; border-radius: 7px }
  .swatch i { width: 100% }
  .swatch span { display: none }
  .sizes label { font-size: 0.8rem }
  .tools button { gap: 0.25rem; padding-inline: 0.3rem; font-size: 0.85rem }
}

/* These are the upright screens of app.css. */
@media (max-width: 56rem) and (orientation: portrait), (max-width: 44rem) and (min-height: 36.01rem), (max-width: 35.49rem) {
  main { grid-template: "heading" auto "easel" minmax(0, 1fr) "answer" auto "desk" auto / 100% }
  .desk { width: min(100%, 28rem); margin: auto }
}

@media (max-height: 26rem), (max-width: 44rem) and (max-height: 44rem) {
  .heading button, input, select, .cell, .tools button { height: 2rem; min-height: 0; padding-block: 0 }
}
