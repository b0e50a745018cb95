.grid { display: table; width: 100%; margin-top: 0.75rem; border-collapse: collapse; table-layout: fixed }
tr, th, td { height: auto; padding: 0; border: 0; background: none }

th { color: var(--foreground); font-size: 0.78rem; font-weight: 700; text-align: center; white-space: nowrap }
th[scope="row"] { padding-right: 0.35rem; text-align: end }
th b { display: inline-block; width: 1.1rem; text-align: center }
.name, .corner { color: var(--muted-foreground); font-weight: 400 }
.pointed, .pointed .name { color: var(--primary-text); text-decoration: underline }
.corner { width: 5.9rem; padding-bottom: 0.2rem; font-size: 0.7rem; white-space: nowrap }

.cell {
  container-type: inline-size;
  display: block;
  width: calc(100% - 2px);
  height: 2.3rem;
  min-height: 0;
  margin: 1px;
  padding: 0;
  border-radius: 4px;
  background: color-mix(in oklch, var(--heat-high) calc(var(--heat) * 100%), var(--heat-low));
  font-size: 0.7rem;
  letter-spacing: -0.02em;
  font-variant-numeric: tabular-nums;
  text-align: center;
  transition: background var(--glide);
}
.cell:empty { background: var(--muted) }
.cell.hot { color: light-dark(white, black) }
.cell:hover { box-shadow: 0 0 0 2px var(--foreground) }
.cell[aria-pressed="true"] { background: var(--picked); color: var(--land); font-weight: 700 }

/* A count shrinks until it fits. Its digits are given the same width in any font. */
.digits { font-size: min(1em, 162cqw / var(--length)); font-size-adjust: ch-width 0.556 }

@media (max-width: 34rem) {
  .name { display: none }
  .corner { width: 1.4rem; font-size: 0 }
  .cell { height: 1.6rem; font-size: 0.62rem }
}
