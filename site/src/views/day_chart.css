.scroller {
  --name-width: clamp(4rem, var(--longest-label) * 0.55rem + 0.5rem, 12rem);
  overflow-x: auto;
  padding: 2.1rem 1.25rem 2.1rem calc(var(--name-width) + 1.25rem);
}

.chart { position: relative; display: grid; gap: 0.4rem; min-width: 44rem; padding: 0.4rem 0 }

.lane { position: relative; height: 1.9rem }

.name {
  position: absolute;
  right: 100%;
  width: var(--name-width);
  overflow: hidden;
  line-height: 1.9rem;
  text-overflow: ellipsis;
  white-space: nowrap;
}

.bar, .break, .busy, .mark, .past { position: absolute; top: 0; bottom: 0 }

.bar {
  container-type: inline-size;
  margin-right: 1px;
  border-radius: 4px;
  background: color-mix(in srgb, var(--fluid) 72%, white);
  color: #1d1b17;
}

.bar.night {
  border-left: 4px solid var(--fluid);
  background: var(--night-wash);
  color: var(--night);
  font-weight: 600;
}

.fluid {
  display: block;
  padding: 0 0.4rem;
  overflow: hidden;
  font-size: 0.75rem;
  line-height: 1.9rem;
  text-overflow: ellipsis;
  white-space: nowrap;
}

.fluid :global(svg) { display: inline; margin-right: 0.25rem; vertical-align: -0.2em }

@container (width < 3.5rem) {
  .fluid { opacity: 0 }
}

.hands { border-radius: 4px; background: var(--desk) }
.break { container-type: inline-size; border-radius: 4px; outline: 1px solid; background: var(--due-wash); color: var(--due) }
.busy { min-width: 2px; margin-block: 0.3rem; border-radius: 1px; background: var(--foreground) }

.mark { border-left: 1px solid var(--rule); font-size: 0.75rem; white-space: nowrap }
.mark span { position: absolute; translate: -50% }
.hour span { bottom: 100%; color: var(--muted-foreground) }
.leaving { border-left: 2px dashed var(--night) }
.leaving span { top: 100%; color: var(--night); font-weight: 600 }

.past {
  border-right: 2px solid var(--foreground);
  background: color-mix(in srgb, var(--paper) 55%, transparent);
  pointer-events: none;
}
