/* --narrowest-hour comes from handles.stet, which places the sleeps' handles by it. */
.frame { --plot-height: clamp(12rem, 32vh, 20rem); --hour-width: clamp(var(--narrowest-hour), 2.2vw, 27px); position: relative; }
#timeline { overflow-x: auto; overscroll-behavior-x: contain; scrollbar-width: none; }
#swing { width: calc(var(--rows) * 24 * var(--hour-width)); padding-top: 1.5rem; overflow: clip; user-select: none; }

.scale {
  position: absolute;
  left: 0.25rem;
  padding: 0 0.3rem;
  border-radius: 4px;
  background: #11172ecc;
  color: var(--night-muted);
  font-size: 0.75rem;
  pointer-events: none;
}

.top { top: 1.75rem; }
.bottom { top: var(--plot-height); }

.signpost { position: absolute; top: 0; display: flex; align-items: center; gap: 0.25rem; width: auto; min-height: 1.5rem; color: var(--lowest); font-size: 0.8125rem; font-weight: 600; }
.ahead { right: 0; flex-direction: row-reverse; }
