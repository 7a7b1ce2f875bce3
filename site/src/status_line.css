.status-line {
  position: relative; /* This keeps it above the shadow of the room. */
  display: grid;
  place-items: center;
  min-height: 2.5rem;
  margin: 0;
  color: var(--faded);
  font-size: 1.05rem;
  line-height: 1.2;
  text-align: center;
}

.urgent { color: var(--rewind); font-weight: 700 }

@media (max-width: 56rem), (max-height: 36rem) {
  .status-line { min-height: 2.1rem; font-size: 0.85rem }
}

@media (max-height: 26rem), (max-width: 44rem) and (max-height: 44rem) {
  .status-line { font-size: 0.8rem }
}
