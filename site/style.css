@import "stet/look";

@palette { color: #ffbe3d }

/* Each kind of move has one color, on its button, on the tape and on the floor. */
:root {
  --record: #f2564b;
  --play: #35cdb8;
  --rewind: #ffbe3d;
  --ink: #1b1830;
  --paper: #f8efd9;
  --faded: #b3accf;
  --panel: #292545;
  --font-label: Georgia, "Liberation Serif", serif;
  --radius: 10px;
}

body {
  color: var(--paper);
  background: radial-gradient(120% 90% at 35% 30%, #2c2750, #151226) fixed #151226;
}

button { touch-action: manipulation }

/* A key is a raised button, on the deck or in the studio. Each gives its own size, and its color as --face. */
.key {
  position: relative;
  border: 0;
  color: var(--ink);
  background: var(--face);
  box-shadow: 0 4px color-mix(in srgb, var(--face) 55%, black), inset 0 2px #ffffff50;
  font-weight: 800;
}
.key:hover:enabled { filter: brightness(1.08) }
.key:disabled { opacity: 0.3 }
.deck .key { transition: translate 60ms, box-shadow 60ms, opacity 200ms }

/* It sinks when it's pressed. A clear cover stays where its face was, so the pointer is still on it. */
.key::before { content: ""; position: absolute; inset: 0; border-radius: inherit; transition: inherit }
.key:active:enabled { translate: 0 4px; box-shadow: none }
.key:active:enabled::before { translate: 0 -4px }

/* A title is shown letter for letter, and may be one long word. */
bdi { overflow-wrap: anywhere; white-space: pre-wrap; tab-size: 1 }

@media (prefers-reduced-motion: reduce) {
  * { animation: none !important; transition: none !important }
}

/* The dialogs look like the paper inlay of a cassette's case. */
dialog.inlay {
  width: min(52rem, 100vw - 1.5rem);
  max-width: none;
  padding-top: 2.5rem;
  border: 0;
  color: var(--ink);
  background:
    linear-gradient(var(--record) 8px, var(--rewind) 0 16px, var(--play) 0 24px, transparent 0) local,
    var(--paper);
}

dialog.confirm { color: var(--paper); background: var(--panel); overflow-wrap: anywhere }
dialog.share { width: min(32rem, 100vw - 1.5rem) }

.inlay header { display: flex; flex-wrap: nowrap; align-items: baseline; gap: 1rem }
.inlay header button { flex: none; margin-left: auto }
.inlay h2 { flex: none; font: italic 700 1.8rem var(--font-label) }
.inlay h3 {
  margin-bottom: 0.25rem;
  padding-bottom: 0.4rem;
  border-bottom: 2px solid;
  font-size: 0.85rem;
  font-weight: 800;
  letter-spacing: 0.08em;
  text-transform: uppercase;
}
.inlay .halves {
  display: grid;
  grid-template-columns: repeat(auto-fit, minmax(min(20rem, 100%), 1fr));
  gap: 1.5rem 2rem;
}
