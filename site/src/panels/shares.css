.shares { max-height: 31.5rem; margin-top: 0.6rem; font-size: 0.85rem }
.shares :global(:is(td, th)) { padding-inline: 0.45rem }

.picked { margin-inline: -0.3rem; padding: 0.15rem 0.3rem; border-radius: 0.3rem; background: var(--picked); color: var(--land); font-weight: 600 }

.amount {
  display: block;
  padding-bottom: 3px;
  background: linear-gradient(var(--bar) 0 0) bottom right / var(--filled) 3px no-repeat;
  font-weight: 600;
}

.total { display: flex; justify-content: space-between; margin: 0; padding: 0.6rem 0.45rem 0; font-variant-numeric: tabular-nums }
