.away, .breaks, .return { display: flex; flex-wrap: wrap; gap: 0.4rem 0.75rem; align-items: center }
.away { grid-column: 1 / -1; justify-content: space-between; padding: 0.6rem 1.25rem }
p { margin: 0 }

.break {
  display: flex;
  align-items: center;
  padding-inline-start: 0.6rem;
  border-radius: var(--radius);
  background: var(--desk);
  overflow-wrap: anywhere;
}

.break button { flex: none }
.pair { display: grid; grid-template-columns: repeat(auto-fit, minmax(9rem, 1fr)); gap: 0.75rem }
