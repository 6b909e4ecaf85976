.day { display: flex; flex-direction: column; gap: 0.6rem; padding: 1.25rem }
p { margin: 0 }

.clocks { display: flex; gap: 1rem; justify-content: space-between }
.clock { font-size: 1.9rem; font-weight: 600; line-height: 1.45 }
label { gap: 0.2rem }
input { font-size: 1.05rem; font-weight: 600 }

.time-left { color: var(--muted-foreground) }

.verdict {
  margin-top: auto;
  padding: 0.7rem 0.85rem;
  border-radius: var(--radius);
  background: var(--night-wash);
  color: var(--night);
  font-weight: 500;
}

.verdict.asks { background: var(--due-wash); color: var(--due) }
.verdict.late { background: var(--late-wash); color: var(--late) }
