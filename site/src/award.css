.award {
  position: absolute;
  inset: 0;
  z-index: 1;
  display: grid;
  justify-items: center;
  gap: 0.6rem;
  width: min(19rem, 80%);
  height: fit-content;
  margin: auto;
  padding: 0 1.25rem 1.25rem;
  border-radius: 14px;
  color: var(--ink);
  background: #fffaf0;
  box-shadow: 0 0 0 3px var(--ink), 0 16px 50px #000b;
  text-align: center;
  animation: arrive 300ms 450ms backwards;
}

.award :global(.disc) { margin-top: -2rem; animation: spin 2.4s 450ms ease-out }
h3 { margin: 0; font: italic 700 1.7rem var(--font-label) }
p { margin: 0; text-wrap: balance }
.primary { color: var(--ink); background: var(--rewind); font-weight: 700 }
.link { color: inherit; text-decoration: underline }

@media (max-height: 48rem) and (max-width: 56rem), (max-height: 36rem) {
  .award { gap: 0.25rem; width: min(19rem, 100%); padding: 0 0.5rem 0.5rem; font-size: 0.8rem }
  .award :global(.disc) { width: 3rem; height: 3rem; margin-top: -1.5rem }
  h3 { font-size: 1.2rem }
}

@keyframes arrive { from { opacity: 0; scale: 0.85 } }
@keyframes spin { to { rotate: 2turn } }
