p { margin: 0 }
.reading { height: 3rem; font-size: 1.4rem; letter-spacing: 0.06em }

.caution, .commitment { padding: 0.8rem 1rem; border-radius: var(--radius) }
.caution { display: grid; gap: 0.55rem }
.caution > p { display: flex; gap: 0.4rem; align-items: center }

.early { background: var(--due-wash) }
.early > p { color: var(--due) }
.warnings { background: var(--late-wash); overflow-wrap: anywhere }
.warnings > p { color: var(--late) }

.commitment { background: var(--desk) }
.commitment.safe { background: var(--night-wash); color: var(--night) }
