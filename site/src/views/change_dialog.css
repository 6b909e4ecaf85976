.change { width: 36rem; max-width: calc(100vw - 1.5rem); overflow-wrap: anywhere }

.heading {
  display: grid;
  grid-template-columns: 3rem minmax(0, 1fr);
  gap: 1.1rem;
  align-items: center;
  margin-bottom: 1rem;
}

.change :global(.overstay) { margin-bottom: 1rem }

.heading h2, .heading p, .instructions p { margin: 0 }
.heading h2 { font-size: 1.35rem }

.instructions { display: grid; gap: 0.5rem; padding: 0.9rem 1rem; border-radius: var(--radius); background: var(--desk); font-size: 1.05rem }
.note { display: flex; gap: 0.4rem; align-items: center; color: var(--due); font-size: 0.9rem }

.answers { display: grid; grid-template-columns: repeat(auto-fit, minmax(12rem, 1fr)); gap: 0.5rem }
.answer { padding: 0.8rem; border: 1px solid var(--rule); border-radius: var(--radius); cursor: pointer }
.answer:has(:checked) { border-color: var(--primary); box-shadow: 0 0 0 1px var(--primary) }
