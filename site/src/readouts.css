dl { display: grid; grid-template-columns: repeat(auto-fit, minmax(14rem, 1fr)); gap: 0.5rem; margin: 0; }
div { padding: 0.65rem 0.9rem; border-radius: 8px; background: var(--night-raised); }
dt, dd { margin: 0; color: var(--night-muted); font-size: 0.875rem; font-weight: 400; }
b { color: var(--night-text); }
.when { color: var(--night-text); font: 1.5rem/1.3 var(--serif); }
#swing-low .when, #swing-low dt { color: var(--lowest); }
