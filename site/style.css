@import "stet/look";

@palette { color: #b4532a; gray: warm }

:root {
  --serif: "Iowan Old Style", Charter, Georgia, "Liberation Serif", serif;
  --font-sans: -apple-system, "Segoe UI", Roboto, "Helvetica Neue", Arial, sans-serif;
  --font-heading: var(--serif);
  --paper: light-dark(#faf4ea, #0b0d16);
  --rust: light-dark(#a2431c, #f0a070);

  /* Every figure is drawn on the night sky, whether the page is light or dark. */
  --night: #11172e;
  --night-raised: #1c2442;
  --night-line: #333d63;
  --night-text: #eef0fa;
  --night-muted: #a9b2d2;

  --pressure: #f5b14c;
  --rhythm: #5ccfe0;
  --alertness: #fff4e0;
  --lowest: #ff8aa5;

  --sleep: #b3a6ff;
  --work: #a8492a;
  --travel: #dcc79c;
  --free: #262f52;
}

body { background: var(--paper); }

/* The essay. */

.essay { padding: 2rem 0 5rem; }
.essay section { margin-top: 3.5rem; }

.prose {
  width: min(40rem, 100% - 2.5rem);
  margin-inline: auto;
  font: 1.25rem/1.6 var(--serif);
}

.prose p, .prose ul { margin-block: 1em; }
.prose li + li { margin-top: 0.6em; }
.prose h2 { font-size: clamp(1.75rem, 5vw, 2.25rem); line-height: 1.15; letter-spacing: -0.01em; }
.prose strong { color: var(--rust); }

/* What the figures share. */

.panel {
  --inset: clamp(0.875rem, 3vw, 1.75rem);
  --background: var(--night);
  --card: var(--night-raised);
  --foreground: var(--night-text);
  --muted: var(--night-raised);
  --muted-foreground: var(--night-muted);
  --accent: var(--night-line);
  --border: var(--night-line);
  --input: #66719f;
  --primary: var(--sleep);
  --primary-text: var(--sleep);
  --primary-foreground: var(--night);
  --ring: white;

  display: grid;
  grid-template-columns: minmax(0, 1fr);
  gap: 1rem;
  width: min(54rem, 100% - 1rem);
  margin: 2rem auto;
  padding: var(--inset);
  border-radius: 1rem;
  background: var(--night);
  color: var(--night-text);
  font-variant-numeric: tabular-nums;
  overflow: clip;
}

.panel h3 { margin: 0; font: 600 1.05rem/1.3 var(--font-sans); }
.panel p { margin: 0; }
.panel mark { padding: 0; background: none; color: var(--lowest); font-weight: 700; }
.panel .finding { font: 1.2rem/1.45 var(--serif); }
.panel .note { color: var(--night-muted); font-size: 0.8125rem; }
.panel > header { display: flex; flex-wrap: wrap; align-items: center; justify-content: space-between; gap: 0.5rem 1.5rem; }
.keys { display: flex; flex-wrap: wrap; gap: 0.25rem 1rem; }
.plot { position: relative; height: var(--plot-height, 13rem); }
