header { position: relative; min-height: max(40rem, min(86vh, 54rem), 42vw); background: #090d1f; color: var(--night-text); }
img { position: absolute; width: 100%; height: 100%; object-fit: cover; object-position: 66% 100%; }
div { position: relative; width: min(40rem, 100% - 2.5rem); margin-inline: auto; padding: clamp(3rem, 11vh, 7rem) 0 16rem; }

.place { color: var(--pressure); font-size: 0.8125rem; letter-spacing: 0.14em; text-transform: uppercase; }
h1 { margin-block: 0.75rem 1.25rem; font-size: clamp(3.4rem, 14vw, 7rem); font-weight: 400; line-height: 1; letter-spacing: -0.025em; }
em { color: var(--pressure); }
.standfirst { font: clamp(1.2rem, 3vw, 1.5rem)/1.4 var(--serif); }
.caution { margin-top: 1.25rem; color: #c3c9e2; font-size: 0.9rem; }
