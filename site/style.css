@import "stet/look";

@palette { color: #17585c; gray: warm }

:root {
  --radius: 8px;
  --font-heading: "Iowan Old Style", "Palatino Linotype", Charter, "Liberation Serif", serif;
  --font-label: ui-monospace, "SF Mono", Menlo, Consolas, "Liberation Mono", monospace;

  --desk: light-dark(#f3f1eb, #151716);
  --paper: light-dark(#fffefb, #1f2221);
  --rule: light-dark(#dcd8cd, #383c3a);
  /* Indigo always means that a batch can be left overnight. */
  --night: light-dark(#363f8a, #b4bcff);
  --night-wash: light-dark(#eceefa, #262a45);
  --due: light-dark(#8a5200, #f3bb5c);
  --due-wash: light-dark(#fdf2da, #382c14);
  --late: light-dark(#a92a1e, #ff9f93);
  --late-wash: light-dark(#fcebe7, #3f211d);
}

html, body { background: var(--desk); font-variant-numeric: tabular-nums }

.panel {
  background: var(--paper);
  border: 1px solid var(--rule);
  border-radius: 12px;
}

.panel tr:not(:hover) { --row-background: var(--paper) }
.panel th { background: var(--paper) }

.eyebrow {
  margin: 0;
  color: var(--muted-foreground);
  font: 600 0.72rem/1.4 var(--font-sans);
  letter-spacing: 0.07em;
  text-transform: uppercase;
}

.vial-label { font-family: var(--font-label); font-weight: 700; overflow-wrap: anywhere }

.problem { margin: 0; color: var(--late); font-weight: 600 }

.reminder {
  display: flex;
  flex-wrap: wrap;
  gap: 0.4rem 1rem;
  align-items: center;
  justify-content: space-between;
  margin: 0;
  padding: 0.5rem var(--gutter);
  background: #17585c;
  color: white;
  font-weight: 600;
}

.grave { background: #a92a1e }
.reminder span { flex: 1 1 20rem }
.reminder button { flex: none; background: white; color: #1d1b17 }

.section-head {
  display: flex;
  flex-wrap: wrap;
  gap: 0.5rem 1rem;
  align-items: center;
  justify-content: space-between;
}

.section-head h2 { margin: 0; font-size: 1.4rem }
.section-head button:not(.ghost, :hover) { background: var(--paper); box-shadow: 0 0 0 1px var(--rule) }

.stage-fixation { --fluid: #d98f96 }
.stage-rinse { --fluid: #8fc3df }
.stage-osmium { --fluid: #85807a }
.stage-stain { --fluid: #c5cc55 }
.stage-dehydration { --fluid: #79c2ae }
.stage-solvent { --fluid: #b9a2d6 }
.stage-resin { --fluid: #e6b04f }
.stage-curing { --fluid: #c47a3a }
.stage-none { --fluid: transparent }

@media print {
  :root { color-scheme: light }
  html, body { background: white }
  .reminder { display: none }
}
