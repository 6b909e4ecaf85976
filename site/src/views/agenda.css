.clashes, .interruption { margin: 0 }
.agenda { padding: 0.5rem 1.25rem; border-top: 1px solid var(--rule) }
