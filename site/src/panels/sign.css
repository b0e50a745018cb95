/* It's drawn like the electronic signs over a motorway. */
.sign {
  display: grid;
  padding: 0.9rem 0.5rem;
  border: 4px solid #39433f;
  border-radius: 0.6rem;
  background: radial-gradient(#ffffff12 1px, transparent 1.2px) 0 0 / 4px 4px, #0b0e0d;
  color: var(--picked);
  font-family: ui-monospace, "DejaVu Sans Mono", monospace;
  letter-spacing: 0.06em;
  text-align: center;
  text-shadow: 0 0 0.7em #ffb00099;
  text-transform: uppercase;
}
.sign b { font-size: clamp(1.2rem, 6vw, 1.9rem); line-height: 1.3 }
.idle { color: var(--flow); text-shadow: none }
