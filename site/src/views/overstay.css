.overstay {
  display: grid;
  grid-template-columns: auto minmax(0, 1fr);
  gap: 0.5rem;
  align-items: center;
  margin: 0;
  padding: 0.55rem 0.8rem;
  border-radius: var(--radius);
  background: var(--late-wash);
  color: var(--late);
  overflow-wrap: anywhere;
}
