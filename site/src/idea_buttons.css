.ideas { display: grid; gap: 0.6rem; padding-bottom: 0.6rem; border-bottom: 1px solid var(--night-line); }
.choices { display: flex; flex-wrap: wrap; align-items: center; gap: 0.5rem; }
span { margin-right: 0.25rem; font-weight: 600; }
button { border-color: var(--night-line); border-radius: 1rem; background: var(--night-raised); color: var(--sleep); }
button:hover { background: var(--night-line); }
p { font: italic 1.1rem/1.35 var(--serif); }

@media (width < 44rem) {
  .choices { display: grid; grid-template-columns: 1fr 1fr; gap: 0.375rem; }
  button { height: auto; padding-inline: 0.25rem; font-size: 0.8125rem; white-space: normal; }
  span { display: none; }
  p { min-height: 2lh; font-size: 1rem; }
}
