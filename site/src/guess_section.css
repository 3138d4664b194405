.plot { --plot-height: 16rem; margin-top: 1.75rem; }
#answer { outline: none; }

/* The slider overhangs by half a thumb at each end, so that the thumb's center spans the plot. */
.plot :global(input[type="range"]) {
  position: absolute;
  inset: -1.75rem -28px 0;
  width: calc(100% + 56px);
  max-width: none;
  height: calc(100% + 1.75rem);
  margin: 0;
  appearance: none;
  opacity: 0;
  cursor: ew-resize;
  touch-action: pan-y;
}

.plot :global(input:disabled) { pointer-events: none; }
.plot :global(input)::-webkit-slider-thumb { appearance: none; width: 56px; height: 18rem; margin-top: -9rem; }
.plot :global(input)::-moz-range-thumb { width: 56px; height: 18rem; }

.marker { position: absolute; inset-block: -0.5rem 0; border-left: 2px solid var(--night-text); translate: -1px; pointer-events: none; }

.marker span {
  position: absolute;
  top: -1.25rem;
  padding: 0.1rem 0.6rem;
  border-radius: 4px;
  background: var(--night-text);
  color: var(--night);
  font-size: 0.8125rem;
  font-weight: 600;
  white-space: nowrap;
}

.plot :global(input:enabled) + .marker::after {
  content: "‹ ›";
  position: absolute;
  top: 50%;
  width: 2.5rem;
  translate: calc(-50% - 1px) -50%;
  border-radius: 50%;
  background: var(--night-text);
  color: var(--night);
  font: 600 1.25rem/2.5rem var(--font-sans);
  text-align: center;
}

.plot :global(input:focus-visible) + .marker::after { outline: 2px solid var(--ring); outline-offset: 3px; }
.plot :global(input:disabled) + .marker { border-left: 1px dashed var(--night-text); }

@media (prefers-reduced-motion: no-preference) {
  .unveiled { animation: unveil 1.2s ease-out; }
}

@keyframes unveil {
  from { clip-path: inset(-5% 100% -5% 0); }
  to { clip-path: inset(-5% 0 -5% 0); }
}
