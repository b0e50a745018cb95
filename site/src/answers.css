.answers { display: flex; flex-direction: column; gap: 0.5rem; min-width: 0 }
.side { flex: 1; margin: 0 }

.topics { display: flex; gap: 0.5rem; margin: 0; padding: 0; overflow: visible; border: 0; box-shadow: none }
.topics :global([role="tab"]) {
  container-type: inline-size;
  display: grid;
  flex: 1 1 0;
  justify-content: start;
  gap: 0.1rem;
  min-width: 0;
  height: auto;
  margin: 0;
  padding: 0.6rem 0.7rem;
  border: 1px solid var(--border);
  border-radius: 0.9rem;
  background: var(--card);
  box-shadow: none;
  color: var(--foreground);
  text-align: start;
}
.topics :global([role="tab"]:last-child) { flex-grow: 0.55 }
.topics :global([role="tab"]:hover) { border-color: var(--bar) }
.topics :global([role="tab"][aria-selected="true"]) { border-color: transparent; background: #0b7a5c; color: white }

.question { font-size: 0.8rem; font-weight: 400; opacity: 0.9 }

/* A long answer shrinks until it fits. Its characters are about half as wide as they're tall. */
.answer { font-size: min(clamp(0.9rem, 3.9vw, 1.3rem), 2 * 100cqw / var(--length)); font-weight: 700; font-variant-numeric: tabular-nums; letter-spacing: -0.01em }

@media (max-width: 34rem) {
  .topics { gap: 0.3rem }
  .topics :global([role="tab"]) { align-content: space-between; padding: 0.5rem 0.4rem }
  .question { font-size: 0.7rem }
}

@media (max-width: 27rem) { .question { white-space: normal } }

/* In one column, the answers stay in sight while the diagram above them is being clicked. */
@media (width < 72rem) {
  .answers { display: contents }
  .topics { position: sticky; bottom: 0; z-index: 1; margin-block: -0.4rem; padding-block: 0.4rem; background: var(--page) }

  /* What gets the focus scrolls clear of them. */
  :global(.map *) { scroll-margin-bottom: 6rem }
}

/* On paper they'd cover the foot of a tall diagram. */
@media print { .topics { position: static; background: none } }
