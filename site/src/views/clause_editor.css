.preview {
  display: grid;
  align-content: start;
  gap: 0.4rem;
  height: 9.5rem;
  padding: 0.7rem 0.85rem;
  border-radius: var(--radius);
  background: var(--paper);
  overflow-y: auto;
}

.impact { display: flex; flex-wrap: wrap; align-items: center; gap: 0 0.5rem }
.impact small { flex-basis: 100% }
