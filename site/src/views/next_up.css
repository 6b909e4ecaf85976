.next {
  display: grid;
  grid-template-columns: 5rem minmax(0, 1fr) auto;
  gap: 1rem 1.5rem;
  align-items: center;
  padding: 1.25rem 1.5rem;
  outline: none;
  transition: background 0.4s;
}

.due { background: var(--due-wash); border-color: var(--due) }
.due .eyebrow, .due .big { color: var(--due) }

p, h2 { margin: 0; overflow-wrap: anywhere }
h2 { font-size: 1.9rem; line-height: 1.15 }
.what { display: grid; gap: 0.35rem }
.note { display: flex; gap: 0.4rem; align-items: center; font-size: 0.9rem }
.moon :global(svg) { width: 100%; height: auto; color: var(--night); stroke-width: 1 }

.when { display: grid; gap: 0.6rem; min-width: 11.5rem; text-align: center }
.big { font-size: 3.6rem; font-weight: 600; line-height: 1; letter-spacing: -0.03em }
.when button { min-height: 2.9rem; font-size: 1rem }

@media (width < 42rem) {
  .next { grid-template-columns: 3.5rem minmax(0, 1fr); gap: 1rem; padding: 1.25rem }
  .when { grid-column: 1 / -1 }
  h2 { font-size: 1.45rem }
}
