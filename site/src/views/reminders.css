.reminder {
  display: flex;
  gap: 1rem;
  align-items: center;
  justify-content: space-between;
  margin: 0;
  padding: 0.5rem var(--gutter);
  background: #17585c;
  color: white;
  font-weight: 600;
}

.grave { background: #a92a1e }
.reminder button { flex: none; background: white; color: #1d1b17 }

@media print {
  .reminder { display: none }
}
