.bench, .batches, .plan { display: grid; grid-template-columns: minmax(0, 1fr) }
.bench { gap: 1.5rem }
.batches, .plan { gap: 0.6rem; outline: none }

.top { display: grid; grid-template-columns: minmax(0, 1fr) 21rem; gap: 0.6rem }

.legend {
  display: flex;
  gap: 0.3rem;
  align-items: center;
  margin: 0 auto 0 0;
  color: var(--night);
  font-size: 0.82rem;
}

@media (width < 36rem) {
  .legend { order: 1; width: 100% }
}

@media (width < 58rem) {
  .top { grid-template-columns: minmax(0, 1fr) }
}
