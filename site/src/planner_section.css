figure.panel { width: min(76rem, 100% - 1rem); gap: 0.75rem; }
.keys { margin-bottom: -0.5rem; }
