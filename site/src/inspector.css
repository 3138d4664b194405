#inspector { position: relative; display: flex; flex-wrap: wrap; align-items: center; gap: 0.5rem; min-height: 2rem; }
#inspector h3 { min-width: 15rem; font-size: 0.9375rem; line-height: 2rem; }
.stepper { display: flex; align-items: center; justify-content: space-between; border-radius: 6px; background: var(--night-raised); }
output { color: var(--night-muted); font-size: 0.875rem; }
b { color: var(--night-text); }

@media (width < 44rem) {
  #inspector { min-height: 5rem; }
  #inspector h3 { width: 100%; font-size: 0.875rem; }
  .stepper { flex-grow: 1; }
  .remove { position: absolute; top: 0; right: 0; }
}
