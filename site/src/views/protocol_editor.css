.editor { max-width: none; padding: 1.25rem }
.columns { align-items: start }
.add { margin-right: auto }

.bath {
  display: flex;
  flex: 1;
  flex-wrap: wrap;
  gap: 0.4rem 0.6rem;
  align-items: end;
  min-width: 0;
  padding: 0.3rem 0.3rem 0.5rem 0.7rem;
  border-left: 6px solid var(--fluid);
}

.overnight { background: var(--night-wash) }

.bath label { min-width: 0; color: var(--muted-foreground); font-size: 0.75rem; row-gap: 0.1rem }
.bath :is(input:not([type="checkbox"]), select) { width: 100%; color: var(--foreground); font-size: 0.88rem }

.fluid { flex: 2 1 11rem }
.kind { flex: 0 1 8rem }
.minutes, .hands, .longest { flex: 0 1 5.6rem }
.bath button { margin-left: auto }
.remark { flex: 3 1 12rem }
.bath .night { padding-bottom: 0.4rem; color: var(--night); font-size: 0.85rem }
