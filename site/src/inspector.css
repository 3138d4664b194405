#inspector { position: relative; display: flex; flex-wrap: wrap; align-items: center; gap: 0.5rem; min-height: 2rem; }

/* No box here takes its size from a sleep's name or a note, so the buttons stay put from one copy to the next. */
#inspector h3 { flex: 1 1 15rem; align-content: center; max-width: 19rem; min-height: 2rem; font-size: 0.9375rem; line-height: 1rem; }
.copy { flex: 1 1 20rem; display: flex; align-items: center; gap: 0.5rem; height: 2rem; }
.copy button { flex: none; touch-action: manipulation; }
.copy p { line-height: 1rem; }

.stepper { display: flex; align-items: center; justify-content: space-between; border-radius: 6px; background: var(--night-raised); }
output { color: var(--night-muted); font-size: 0.875rem; }
b { color: var(--night-text); }

@media (width < 64rem) {
  #inspector { align-content: center; min-height: 5rem; }
  .copy { flex-basis: 100%; height: 2.25rem; }
}

@media (width < 44rem) {
  #inspector { min-height: 7.5rem; }
  #inspector h3 { flex-basis: calc(100% - 6.5rem); max-width: none; margin-right: 6.5rem; font-size: 0.875rem; }
  .stepper { flex-grow: 1; }
  .remove { position: absolute; top: 0; right: 0; }
}
