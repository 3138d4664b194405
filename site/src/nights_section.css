.stack-of-nights { display: grid; grid-template-columns: minmax(2.5rem, max-content) minmax(0, 1fr); align-items: center; gap: 3px 0; font-size: 0.8125rem; }
.stack-of-nights > span { padding-right: 0.5rem; }
.strip { position: relative; padding-bottom: 4px; }
.lowest { inset-block: 1px; border: 3px solid var(--lowest); border-radius: 5px; box-shadow: 0 0 0 1px var(--night); }

.mark { display: inline-flex; align-items: center; gap: 0.4rem; font-size: 0.8125rem; }
.mark .lowest { width: 14px; height: 16px; }
.clock { width: 10px; height: 10px; border-radius: 50%; background: var(--rhythm); }
