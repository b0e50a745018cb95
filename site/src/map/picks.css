.pick-bar {
  position: relative;
  display: flex;
  flex-wrap: wrap;
  align-items: center;
  gap: 0.4rem;
  min-height: 2rem;
  margin: 0.8rem 1rem 0;
  outline: none;
}
.hint { color: var(--on-land-muted) }

.chip {
  display: inline-flex;
  align-items: center;
  gap: 0.35rem;
  width: auto;
  padding: 0.25rem 0.7rem;
  border: 1px solid #ffffff40;
  border-radius: 1rem;
  color: inherit;
  font-size: 0.85rem;
}
.chip:hover { background: #ffffff1f }
.chip.picked { border-color: transparent; background: #e4eee9; color: var(--land); font-weight: 600 }
.chip.of-stretch { background: var(--picked) }
.chip.picked:hover { filter: brightness(1.1) }

.clear { width: auto; padding: 0.25rem 0.5rem; color: var(--on-land-muted); font-size: 0.85rem; text-decoration: underline }
