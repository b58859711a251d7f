.bench { display: grid; grid-template-columns: minmax(0, 1fr); gap: 0.75rem }

.outcome { display: flex; flex-wrap: wrap; gap: 1rem }
.outcome > :global(.packed) { flex: 100 1 20rem }
.outcome > :global(.checkout) { flex: 1 1 clamp(17rem, 20vw, 22rem) }
