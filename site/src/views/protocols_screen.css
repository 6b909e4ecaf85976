.caveat {
  margin: 0.75rem 0;
  padding: 0.75rem 1rem;
  border-radius: var(--radius);
  background: var(--due-wash);
  color: var(--due);
}

.protocols {
  display: grid;
  grid-template-columns: repeat(auto-fill, minmax(min(100%, 22rem), 1fr));
  gap: 0.75rem;
  align-items: start;
}

.protocol { display: grid; gap: 0.6rem; padding: 1.25rem; overflow-wrap: anywhere }
.protocol > * { margin: 0 }
.badge { justify-self: start; height: auto; white-space: normal }
h3 { font-size: 1.2rem }

ol { display: grid; gap: 2px; padding: 0; list-style: none }
li { display: flex; gap: 0.6rem; margin: 0; padding: 0.25rem 0.6rem; border-left: 6px solid var(--fluid) }
.overnight { background: var(--night-wash) }
small { display: flex; gap: 0.2rem; align-items: center; color: var(--night); white-space: nowrap }
.length { margin-left: auto; color: var(--muted-foreground); white-space: nowrap }
