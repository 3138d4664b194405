.blocks { position: relative; z-index: 1; height: 3rem; margin-top: 4px; background: var(--free); font-size: 0.8125rem; font-weight: 600; }

/* Shifts, buses and free time lie under every part of a handle. */
.block { z-index: -2; }
.block, .body { display: flex; align-items: center; justify-content: center; height: 100%; white-space: nowrap; }
.work { background: var(--work); color: white; }
.bus { container-type: inline-size; background: var(--travel); color: var(--night); font-size: 0.625rem; }
.bus span { rotate: -90deg; }
@container (width < 8px) { .bus span { display: none; } }
.free {
  container-type: inline-size;
  display: flex;
  align-items: center;
  justify-content: center;
  gap: 0.25rem;
  width: 100%;
  height: 100%;
  padding: 0;
  color: var(--night-muted);
  font-weight: 400;
  outline-offset: -2px;
  cursor: copy;
}

.free:hover { background: var(--night-line); color: var(--night-text); }
@container (width < 7rem) { .free span { display: none; } }
@container (width < 2.5rem) { .free :global(svg) { display: none; } }

/* What can be dragged. A finger that moves up or down still scrolls the page. */

[role="slider"] { touch-action: pan-y; }

/* A sleep has no layer of its own, so that its handles and their bars can lie among its neighbors'. */
.sleep, .trip { z-index: auto; border-radius: 6px; color: var(--night); box-shadow: 0 0 0 1px var(--night); }
.sleep { background: var(--sleep); }
.trip { background: var(--travel); }
.chosen .body { position: relative; z-index: 1; box-shadow: 0 0 0 2px white; }

.body { container-type: inline-size; width: 100%; border-radius: inherit; cursor: grab; overflow: clip; }
.body:active { cursor: grabbing; }
.body:hover { background: #ffffff40; }
.body span { margin-left: 0.3rem; }
@container (width < 5.8rem) { .body span { display: none; } }

.body div { container-type: inline-size; display: grid; place-content: center; flex-basis: 0; min-width: 0; height: 100%; }
.body div + div { border-left: 1px dashed var(--night); }
@container (width < 1rem) { .body div :global(svg) { display: none; } }

/* The ends are held from just outside, so that even the shortest nap has a middle to grab. */
.edge { position: absolute; inset-block: 0; width: 14px; border-radius: 4px; cursor: col-resize; }

/* A bar lies over every handle, so a press on it takes the end that it's drawn for. */
.edge::after { content: ""; position: absolute; z-index: 2; inset-block: 25%; width: 4px; border-radius: 2px; background: var(--sleep); }
.edge:hover::after, .chosen .edge::after { background: white; }
.start { right: 100%; }
.start::after { right: 4px; }
.finish { left: 100%; }
.finish::after { left: 4px; }

/* Where there's no room for that, handles.stet picks one of these. */
.inside { z-index: 2; max-width: 30%; overflow: clip; }
.edge.inside::after { background: var(--night); }
.above { inset-block: -1.75rem 100%; }
.higher { inset-block: -3.5rem calc(100% + 1.75rem); }
.below { inset-block: 100% -1.5rem; background: var(--night); }
:is(.above, .higher, .below)::after { inset-block: 4px; }

/* A handle that's below is at an end of the timeline, so it turns inward too. */
.start:is(.inside, .below) { right: auto; left: 0; }
.finish:is(.inside, .below) { left: auto; right: 0; }
.start:is(.inside, .below)::after { right: auto; left: 4px; }
.finish:is(.inside, .below)::after { left: auto; right: 4px; }

/* A finger gets more room at the chosen sleep's ends, but that room lies under every other handle. */
@media (pointer: coarse) {
  .chosen .inside { width: 26px; }
  .chosen .edge::before { content: ""; position: absolute; z-index: -1; inset-block: 0; width: 26px; }
  .start:not(.below)::before, .finish.below::before { right: 0; }
}
