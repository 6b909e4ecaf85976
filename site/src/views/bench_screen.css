.bench, .batches { display: grid; grid-template-columns: minmax(0, 1fr) }
.bench { gap: 1.5rem }
.batches { gap: 0.6rem; outline: none }

.top { display: grid; grid-template-columns: minmax(0, 1fr) 21rem; gap: 0.6rem }

@media (width < 58rem) {
  .top { grid-template-columns: minmax(0, 1fr) }
}
