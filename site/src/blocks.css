.blocks { position: relative; height: 3rem; margin-top: 4px; background: var(--free); font-size: 0.8125rem; font-weight: 600; }

/* The layers, from the bottom up. A press goes to the highest one that's under it. No other rule here sets one. */

/* The roster as a whole lies over the curves and the axis, since a handle may stand on either. */
.blocks { z-index: 1; }

/* 1. Shifts, buses and free time. */
.block { z-index: -2; }

/* 2. The extra room that a finger gets at the chosen sleep's ends. */
.chosen .edge::before { z-index: -1; }

/* 3. The sleeps, the trip and the handles. No block has a layer of its own, so that its parts can lie among its neighbors'. */
.sleep, .trip { z-index: auto; }

/* 4. The middle of the chosen block, with its outline. */
.chosen .body { z-index: 1; }

/* 5. A handle that's inside its sleep, and each bar, so that a press on a bar takes the end that it's drawn for. */
.inside, .edge::after { z-index: 2; }

/* What the roster fixes, and the free time between. */

.block, .body { display: flex; align-items: center; justify-content: center; height: 100%; white-space: nowrap; }
.work { background: var(--work); color: white; }
.bus { container-type: inline-size; background: var(--travel); color: var(--night); font-size: 0.625rem; }
.bus span { rotate: -90deg; }
@container (width < 8px) { .bus span { display: none; } }
.free {
  container-type: inline-size;
  display: flex;
  align-items: center;
  justify-content: center;
  gap: 0.25rem;
  width: 100%;
  height: 100%;
  padding: 0;
  color: var(--night-muted);
  font-weight: 400;
  outline-offset: -2px;
  cursor: copy;
}

.free:hover { background: var(--night-line); color: var(--night-text); }
@container (width < 7rem) { .free span { display: none; } }
@container (width < 2.5rem) { .free :global(svg) { display: none; } }

/* What can be dragged. A finger that moves up or down still scrolls the page. */

[role="slider"] { touch-action: pan-y; }

.sleep, .trip { border-radius: 6px; color: var(--night); box-shadow: 0 0 0 1px var(--night); }
.sleep { background: var(--sleep); }
.trip { background: var(--travel); }
.chosen .body { position: relative; box-shadow: 0 0 0 2px white; }

.body { container-type: inline-size; width: 100%; border-radius: inherit; cursor: grab; overflow: clip; }
.body:active { cursor: grabbing; }
.body:hover { background: #ffffff40; }
.body span { margin-left: 0.3rem; }
@container (width < 5.8rem) { .body span { display: none; } }

.body div { container-type: inline-size; display: grid; place-content: center; flex-basis: 0; min-width: 0; height: 100%; }
.body div + div { border-left: 1px dashed var(--night); }
@container (width < 1rem) { .body div :global(svg) { display: none; } }

/* The ends are held from just outside, so that even the shortest nap has a middle to grab. */
.edge { position: absolute; inset-block: 0; width: 14px; border-radius: 4px; cursor: col-resize; }

/* A handle's bar is all of it that shows. */
.edge::after { content: ""; position: absolute; inset-block: 25%; width: 4px; border-radius: 2px; background: var(--sleep); }
.edge:hover::after, .chosen .edge::after { background: white; }
.start { right: 100%; }
.start::after { right: 4px; }
.finish { left: 100%; }
.finish::after { left: 4px; }

/* Where there's no room for that, handles.stet picks one of these. */
.inside { max-width: 30%; overflow: clip; }
.edge.inside::after { background: var(--night); }
.one_row_up { inset-block: -1.75rem 100%; }
.two_rows_up { inset-block: -3.5rem calc(100% + 1.75rem); }
.one_row_down { inset-block: 100% -1.5rem; background: var(--night); }
:is(.one_row_up, .two_rows_up, .one_row_down)::after { inset-block: 4px; }

/* A handle that's a row down is at an end of the timeline, so it turns inward too. */
.start:is(.inside, .one_row_down) { right: auto; left: 0; }
.finish:is(.inside, .one_row_down) { left: auto; right: 0; }
.start:is(.inside, .one_row_down)::after { right: auto; left: 4px; }
.finish:is(.inside, .one_row_down)::after { left: auto; right: 4px; }

/* A finger gets more room at the chosen sleep's ends. --widest-handle comes from handles.stet, which leaves space for it. */
@media (pointer: coarse) {
  .chosen .inside { width: var(--widest-handle); }
  .chosen .edge::before { content: ""; position: absolute; inset-block: 0; width: var(--widest-handle); }
  .start:not(.one_row_down)::before, .finish.one_row_down::before { right: 0; }
}
