svg { display: block; width: 100%; height: 100%; background: var(--night-raised); overflow: visible; }
.darkness { fill: #0a0e20; }
.midnight { stroke: var(--night-line); stroke-dasharray: 2 4; }
line, polyline { vector-effect: non-scaling-stroke; }
polyline { fill: none; stroke: currentColor; stroke-width: 3; stroke-linejoin: round; }
polyline.faint { stroke-width: 1.5; opacity: 0.6; }
polyline:is(.line-sample, .line-unshifted) { stroke-width: 1.5; stroke-dasharray: 4 4; }

.line-pressure { color: var(--pressure); }
.line-rhythm { color: var(--rhythm); }
.line-alertness { color: var(--alertness); }
.line-sample, .line-unshifted { color: var(--night-muted); }

.pin {
  position: absolute;
  width: 10px;
  height: 10px;
  margin: -5px;
  border-radius: 50%;
  background: currentColor;
  box-shadow: 0 0 0 2px var(--night);
  pointer-events: none;
}

.pin span {
  position: absolute;
  bottom: 20px;
  text-shadow: 0 0 4px var(--night), 0 0 4px var(--night);
  left: 50%;
  translate: -50%;
  font-size: 0.875rem;
  font-weight: 600;
  white-space: nowrap;
}

.lowest-band { inset-block: 0; background: linear-gradient(#ff8aa51f, #ff8aa580); pointer-events: none; }
.lowest-band span { position: absolute; bottom: calc(100% + 2px); left: 50%; translate: -50%; color: var(--lowest); font-size: 0.8125rem; font-weight: 600; white-space: nowrap; }

.axis { position: relative; height: 1.5rem; color: var(--night-muted); font-size: 0.75rem; }
.axis span { position: absolute; top: 0.3rem; translate: -50%; white-space: nowrap; }
.axis .first { translate: none; }
.axis b { color: var(--night-text); }

/* A day with a number goes under its time, where it can't run into the next label. */
.numbered { height: 2.5rem; }
.numbered b { position: absolute; top: 100%; left: 50%; translate: -50%; }

.lane { position: relative; height: var(--lane-height, 1.75rem); margin-top: 4px; border-radius: 6px; overflow: clip; }
.run { container-type: inline-size; height: 100%; font-size: 0.75rem; line-height: 1.75rem; text-align: center; }
@container (width < 3.6rem) { .run span { display: none; } }

.doing-sleep { background: var(--sleep); color: var(--night); }
.doing-work { background: var(--work); color: white; }
.doing-travel { background: var(--travel); color: var(--night); }
.doing-free { background: var(--free); color: var(--night-muted); }

.key { display: inline-flex; align-items: center; gap: 0.4rem; font-size: 0.8125rem; }
.stroke { width: 1.1rem; border-top: 3px solid; }
.stroke:is(.line-sample, .line-unshifted) { border-top: 2px dashed; }
.swatch { width: 0.8rem; height: 0.8rem; border-radius: 3px; }
