figure.panel { width: min(76rem, 100% - 1rem); gap: 0.75rem; }
header { margin-bottom: -0.75rem; }
