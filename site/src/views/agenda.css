.clashes, .interruption { margin: 0; overflow-wrap: anywhere }
.agenda { padding: 0.5rem 1.25rem; border-top: 1px solid var(--rule) }
