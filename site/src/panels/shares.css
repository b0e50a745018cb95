.shares { max-height: 35rem; margin: 0.6rem 0 0; font-size: 0.85rem }
.shares :global(:is(td, th)) { height: 2.1rem; padding: 0 0.45rem }

.picked { margin-inline: -0.3rem; padding: 0.15rem 0.3rem; border-radius: 0.3rem; background: var(--picked); color: var(--land); font-weight: 600 }

.amount {
  display: block;
  padding-bottom: 3px;
  background: linear-gradient(var(--bar) 0 0) bottom right / var(--filled) 3px no-repeat;
  font-weight: 600;
}

.total { display: flex; justify-content: space-between; margin: 0; padding: 0.6rem 0.45rem 0; font-variant-numeric: tabular-nums }

/* A phone has no room for the share per kilometer. */
@media (max-width: 34rem) { .shares :global(tr > :nth-child(3)) { display: none } }

@media (forced-colors: active) {
  .picked, .amount { forced-color-adjust: none }
  .amount { color: CanvasText }
}
