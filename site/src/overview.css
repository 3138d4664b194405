#overview {
  --plot-height: 1.75rem;
  --lane-height: 6px;
  position: relative;
  padding-bottom: 1.25rem;
  cursor: ew-resize;
  touch-action: pan-y;
  user-select: none;
}

#overview:has(small) { padding-bottom: 2.125rem; }
.day { position: absolute; bottom: 0; translate: -50%; color: var(--night-muted); font-size: 0.75rem; text-align: center; }
small { display: block; color: inherit; font-size: inherit; line-height: 0.875rem; }
.window { inset-block: -3px; border: 1.5px solid var(--night-muted); border-radius: 6px; background: #ffffff12; }
