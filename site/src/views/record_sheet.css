.sheet { max-width: 60rem; margin: 0 auto; padding: clamp(1rem, 4vw, 3rem); border-radius: 2px }
p, h2, dd { margin: 0 }
p, h2, dd, small { overflow-wrap: anywhere }
h2, h3 { font-family: var(--font-heading) }
h2 { font-size: 2.1rem }
h3 { margin: 1.75rem 0 0.4rem; font-size: 1.2rem; break-after: avoid }
small { color: var(--muted-foreground) }

header {
  display: flex;
  flex-wrap: wrap;
  gap: 0 1rem;
  align-items: end;
  justify-content: space-between;
  padding-bottom: 0.6rem;
  border-bottom: 4px double var(--foreground);
}

.run-number { font-size: 1.25rem }

.stamp {
  margin-top: 1rem;
  padding: 0.35rem;
  border: 1px solid;
  font-size: 0.78rem;
  font-weight: 700;
  letter-spacing: 0.07em;
  text-align: center;
  text-transform: uppercase;
}

dl { display: grid; grid-template-columns: repeat(3, 1fr); gap: 0.8rem 1.5rem; margin: 1.25rem 0 0 }

.changes :global(:is(th, td)) { height: auto; min-width: 0; padding-block: 0.35rem; font-size: 0.82rem }
.changes :global(td) { white-space: nowrap }
.changes :global(td:is(.wrap, :last-child)) { white-space: normal }

.findings { margin: 0; padding: 0; list-style: none }
.findings p { white-space: pre-wrap }

.findings li {
  display: grid;
  grid-template-columns: 12rem minmax(0, 1fr) 11rem;
  gap: 0 1rem;
  margin: 0;
  padding: 0.45rem 0;
  border-top: 1px solid var(--rule);
  break-inside: avoid;
}

footer { display: flex; gap: 2rem; margin: 4rem 0 1.25rem; break-inside: avoid }
footer p { flex: 1; border-top: 1px solid; font-size: 0.8rem }

@media screen and (width < 42rem) {
  dl { grid-template-columns: 1fr 1fr }
  .findings li { grid-template-columns: minmax(0, 1fr) }
  .changes :global(td.wrap) { min-width: 10rem }
}

@media print {
  .sheet { --paper: white; max-width: none; padding: 0 0.75rem; border: 0; font-size: 9pt }
  .changes :global(:is(th, td)) { padding: 0.2rem 0.3rem; font-size: 8pt }

  /* Paper can't scroll, so what she typed has to wrap, however long its words are. */
  .changes :global(td:is(.wrap, .label-read, :last-child)) { min-width: 6rem; white-space: normal; overflow-wrap: anywhere }

  /* Otherwise the row under the pointer is shaded. */
  .changes { pointer-events: none }
}
