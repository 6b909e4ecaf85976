.route { display: flex; gap: 3px }

.bath {
  display: flex;
  flex: 1;
  flex-direction: column;
  gap: 3px;
  align-items: center;
  justify-content: end;
  min-width: 0;
  height: 1.7rem;
}

.bath::after {
  content: "";
  flex: none;
  width: 100%;
  height: 8px;
  border-radius: 2px;
  background: var(--fluid);
}

.ahead::after { opacity: 0.3 }
.here::after { outline: 2px solid var(--foreground) }

.bath :global(svg) { width: 0.8rem; height: 0.8rem; color: var(--night); opacity: 0.6 }
.tonight :global(svg) { width: 1rem; height: 1rem; fill: currentColor; opacity: 1 }
