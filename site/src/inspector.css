#inspector { position: relative; display: flex; flex-wrap: wrap; align-items: center; gap: 0.5rem; min-height: 2rem; }
#inspector h3 { min-width: 15rem; font-size: 0.9375rem; line-height: 2rem; }
.stepper { display: flex; align-items: center; justify-content: space-between; border-radius: 6px; background: var(--night-raised); }
output { color: var(--night-muted); font-size: 0.875rem; }
b { color: var(--night-text); }

@media (width < 44rem) {
  #inspector { min-height: 5rem; }
  #inspector h3 { align-content: center; width: calc(100% - 6.5rem); min-width: 0; min-height: 2rem; margin-right: 6.5rem; font-size: 0.875rem; line-height: 1rem; }
  .stepper { flex-grow: 1; }
  .remove { position: absolute; top: 0; right: 0; }
}
