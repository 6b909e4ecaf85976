.practice {
  display: flex;
  flex-wrap: wrap;
  gap: 0.4rem;
  align-items: center;
  padding: 0.5rem var(--gutter);
  background: repeating-linear-gradient(-45deg, var(--due-wash) 0 12px, var(--paper) 12px 14px);
  border-bottom: 1px solid var(--rule);
}

p { flex: 1 1 22rem; margin: 0; color: var(--due) }

@media print {
  .practice { display: none }
}
