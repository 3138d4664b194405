ul { padding-left: 1.1em; }
aside { margin-block: 2rem; padding: 1.25rem 1.5rem; border-radius: 0.75rem; background: light-dark(#f1e2cb, #241a18); }
details { font: 1rem/1.55 var(--font-sans); }
