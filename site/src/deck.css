.panel {
  display: grid;
  grid-template-columns: 1fr 1fr;
  gap: 1.25rem;
  padding: 0.85rem 1rem 1.25rem;
  border: 1px solid #ffffff14;
  border-radius: 16px;
  background: var(--panel);
  user-select: none;
}

.bank { display: grid; grid-template-rows: auto 1fr; gap: 0.6rem }
.bank p { display: flex; align-items: center; justify-content: center; gap: 0.5rem; margin: 0; font-weight: 600; white-space: nowrap }

.battery {
  display: flex;
  gap: 2px;
  padding: 2px;
  border: 2px solid var(--paper);
  border-radius: 5px;
  box-shadow: 9px 0 0 -6px var(--paper);
}
.battery i { width: 9px; height: 12px; border-radius: 1px; background: #ffffff1a; transition: background 200ms }
.battery .full { background: var(--record) }

.pad { display: grid; grid-template: ". up ." 2.6rem "left down right" 2.6rem / 1fr 1fr 1fr; gap: 9px 6px }
.pad .key { --face: var(--record) }
.step-up { grid-area: up }
.step-down { grid-area: down }
.step-left { grid-area: left }
.step-right { grid-area: right }
.pad svg { width: 1.6rem; height: 1.6rem }
.transport { display: grid; grid-template-columns: 1fr 1fr; gap: 6px }

.key { height: auto; min-height: 0; padding: 0 }

.wind { --face: var(--play); flex-direction: column; gap: 0.2rem }
.wind.back { --face: var(--rewind) }
.wind :global(svg) { width: 1.5rem; height: 1.5rem; fill: currentColor }
kbd { border: 1px solid #1b183055; color: inherit; background: none; box-shadow: none }

.tools { display: flex; justify-content: space-evenly }

@media (max-width: 56rem), (max-height: 36rem) {
  .panel { gap: 0.9rem; padding: 0.4rem 0.75rem 0.85rem }
  .bank { gap: 0.35rem }
}

@container (max-width: 21rem) {
  .panel { gap: 0.5rem; padding-inline: 0.5rem; font-size: 0.85rem }
  .tools button { gap: 0.25rem; padding-inline: 0.3rem; font-size: 0.85rem }
}

@media (max-height: 26rem), (max-width: 44rem) and (max-height: 44rem) {
  .panel { padding-block: 0.25rem 0.6rem; font-size: 0.85rem }
  .bank { gap: 0.25rem }
  .pad { grid-template-rows: 2rem 2rem; row-gap: 7px }
  .tools button { height: 2rem; min-height: 0 }
  .wind { gap: 0 }
}

@media (hover: none) {
  kbd { display: none }
}
