.page {
  display: grid;
  grid-template-rows: auto minmax(0, 1fr);
  gap: 1rem;
  max-width: 90rem;
  height: clamp(36rem, 100dvh, 60rem);
  margin: auto;
  padding: 1rem 2rem 1.5rem;
  color: var(--paper);
  background: none;
}

header { display: flex; align-items: center; gap: 0.25rem }
h1 { margin: 0 auto 0 0; font-size: 1.4rem; font-weight: 900; letter-spacing: 0.08em; text-transform: uppercase }
h1 em { color: var(--rewind); font: italic 1em var(--font-label); letter-spacing: 0; text-transform: none }

/* The warning fits in the masthead, so nothing is covered or moved when it comes. */
.unsaved { margin: 0; color: #ff9d94; font-size: 0.9rem; line-height: 1.1 }
.has-warning .unsaved { margin-right: 0.5rem }
.unsaved strong { display: block }

/* Where there's no room for both, it takes the place of the game's name. */
@media (max-width: 48rem) {
  .has-warning h1 { position: absolute; clip-path: inset(50%) }
  .has-warning .unsaved { flex: 1; font-size: 0.85rem }
}

/* On a phone, two warnings get a line each. */
@media (max-width: 30rem) {
  .unsaved strong:not(:only-child) { font-size: 0.68rem }
}

main {
  display: grid;
  grid-template:
    "title deck" auto
    "stage deck" minmax(0, 1fr)
    "news deck" auto / minmax(0, 1fr) clamp(20rem, min(35vw, 56dvh), 31rem);
  gap: 1rem 3rem;
}

hgroup { grid-area: title; display: flex; flex-flow: row wrap; align-items: center; gap: 0.25rem 1rem }
h2 { margin: 0; font: italic 700 2rem/1.2 var(--font-label) }
.homemade { display: flex; align-items: center; gap: 0.2em }
.homemade .code { flex: none }
.homemade bdi { display: -webkit-box; -webkit-box-orient: vertical; -webkit-line-clamp: 3; overflow: hidden; padding-inline: 0.1em }
.par { display: flex; align-items: center; gap: 0.4rem; margin: 0 0 0 auto; color: var(--rewind) }
.note { width: 100%; margin: 0; color: var(--faded); font-size: 1.05rem }
.code {
  margin-right: 0.25rem;
  padding: 0.2rem 0.5rem;
  border-radius: 6px;
  color: var(--ink);
  background: var(--paper);
  font: 800 1rem var(--font-sans);
  vertical-align: 0.25em;
}

.stage { position: relative; grid-area: stage; min-height: 0 }
.deck { grid-area: deck; container-type: inline-size; display: grid; gap: 1rem; align-content: center }
.deck :global(.cassette) { width: calc(120dvh - 26rem); max-width: 100%; margin: auto }

/* On an upright screen, the room, the tape and the buttons all have to be in sight together. */
@media (max-width: 56rem) and (orientation: portrait), (max-width: 44rem) and (min-height: 36.01rem), (max-width: 35.49rem) {
  .page { gap: 0.25rem; height: max(100dvh, 35.5rem); padding: 0.4rem 0.75rem }
  header { gap: 0 }
  h1 { font-size: 1rem }
  h2 { font-size: 1.15rem }
  .code { padding: 0.15rem 0.35rem; font-size: 0.75rem }
  .par { font-size: 0.75rem }
  .note { font-size: 0.85rem; line-height: 1.3 }
  hgroup { column-gap: 0.25rem }
  main { grid-template: "title" auto "stage" minmax(0, 1fr) "news" auto "deck" auto / 100%; gap: 0.5rem }
  .deck { gap: 0.3rem; width: min(100%, 28rem); margin: auto }
  .deck :global(.cassette) { width: clamp(10rem, 60dvh - 15rem, 22rem) }
}

/* A phone on its side keeps both columns, with a small cassette. */
@media (max-height: 36rem) and (min-width: 35.5rem) and (orientation: landscape) {
  .page { gap: 0; height: max(100dvh, 20rem); padding: 0.25rem 1rem }
  h1, h2 { font-size: 1.1rem }
  .note { font-size: 0.8rem; line-height: 1.3 }
  main { grid-template-columns: minmax(0, 1fr) clamp(18rem, 50vw, 20rem); gap: 0.4rem 1rem }
  .deck { gap: 0.25rem }
  .deck :global(.cassette) { width: clamp(9.75rem, 120dvh - 19rem, 20rem) }
}

/* The smallest screens, either way up, have smaller words and buttons. deck.css and status_line.css do the same. */
@media (max-height: 26rem), (max-width: 44rem) and (max-height: 44rem) {
  .page { gap: 0; padding: 0.2rem 0.75rem }
  header button { min-width: 2.25rem; height: 2rem; min-height: 0 }
  h2 { font-size: 1rem }
  .homemade { font-size: 0.9rem }
  .code { padding: 0.15rem 0.3rem; font-size: 0.7rem; vertical-align: 0.15em }
  .par { gap: 0.2rem; font-size: 0.7rem }
  .note { font-size: 0.75rem; line-height: 1.2 }
  hgroup { gap: 0.1rem 0.25rem }
  main { gap: 0.25rem 0.75rem }
}
