.runs { padding: 1.25rem }
.runs > p { margin: 0.25rem 0 1rem }

.toolbar { display: flex; flex-wrap: wrap; gap: 0.4rem; max-width: 60rem; margin: 0 auto 0.75rem }
.back { margin-right: auto }

@media print {
  .toolbar { display: none }
}
