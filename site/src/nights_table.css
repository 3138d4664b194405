.nights-table :global(:is(tr, th, td)) { --row-background: var(--night); background: var(--night); font-size: 0.875rem; }
