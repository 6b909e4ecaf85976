.app { --gutter: max(1rem, (100% - 76rem) / 2) }

.masthead {
  display: flex;
  flex-wrap: wrap;
  gap: 0.5rem 2rem;
  align-items: center;
  padding: 0.6rem var(--gutter);
  background: var(--paper);
  border-bottom: 1px solid var(--rule);
}

h1 { display: flex; gap: 0.4rem; align-items: center; margin: 0; font-size: 1.2rem }
h1 img { width: 1.75rem; height: 1.75rem }

.screens { margin: 0 auto 0 0; border: 0; box-shadow: none }

main { padding: 1.25rem var(--gutter) 3rem }

@media print {
  .masthead { display: none }
  main { padding: 0 }
}
