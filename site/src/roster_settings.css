#settings { display: grid; grid-template-columns: 3fr 2fr; align-items: start; gap: 0.25rem 2rem; padding-bottom: 0.6rem; border-bottom: 1px solid var(--night-line); }
header { grid-column: 1 / -1; display: flex; align-items: center; justify-content: space-between; }

.fields { display: grid; gap: 0.35rem 0.5rem; }
.shifts { grid-template-columns: repeat(3, 1fr); }
.travel { grid-template-columns: repeat(2, 1fr); }
label { gap: 0.2rem; margin: 0; font-size: 0.8125rem; white-space: nowrap; }
select { width: 100%; min-width: 0; background-color: var(--night-raised); }

/* A loss takes the place of the note under it, so that the timeline doesn't jump. */
.note { grid-area: 2 / 1 / 3 / -1; }
.replaced { visibility: hidden; }
b { color: var(--night-text); }

@media (width < 44rem) {
  #settings { grid-template-columns: minmax(0, 1fr); gap: 0.6rem; }
}
