.pick-bar {
  position: relative;
  display: flex;
  flex-wrap: wrap;
  align-items: center;
  gap: 0.4rem;
  min-height: 2.6rem;
  margin: 0.5rem 0.8rem 0;
  padding: 3px;
  white-space: nowrap;
  outline: none;
}

/* The stretches' chips scroll and don't wrap, so that the diagram stays still between two clicks.
   It shows those picks too. The other chips wrap, since they may be all that shows theirs. */
.chips { display: flex; align-items: center; gap: 0.4rem; margin: -3px; padding: 3px; overflow-x: auto; scrollbar-width: thin; scrollbar-color: var(--asphalt) transparent }
.chips > :global(*), .clear { flex: none }
.stretches { max-width: calc(100% - 5.5rem) }
.hint { color: var(--on-land-muted) }

.chip {
  display: inline-flex;
  align-items: center;
  gap: 0.35rem;
  width: auto;
  padding: 0.25rem 0.7rem;
  border: 1px solid #ffffff40;
  border-radius: 1rem;
  color: inherit;
  font-size: 0.85rem;
}
.chip:hover { background: #ffffff1f }
.chip.picked { border-color: transparent; background: #e4eee9; color: var(--land); font-weight: 600 }
.chip.of-stretch { background: var(--picked) }
.chip.picked:not(.of-stretch) { max-width: 100%; white-space: normal }
.over-closure .chip.picked:not(.of-stretch) { border: 1px dashed; background: none; color: inherit }
.chip.picked:hover { filter: brightness(1.1) }

.clear { width: auto; padding: 0.25rem 0.5rem; color: var(--on-land-muted); font-size: 0.85rem; text-decoration: underline }
