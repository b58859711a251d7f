.checkout { display: grid; gap: 0.5rem; align-content: start }
.eyebrow:not(:first-child) { margin-top: 0.5rem }

.till { padding: 0.6rem; border-radius: var(--radius); background: var(--paper) }
[role="radiogroup"] { display: grid; gap: 0.4rem }

.option {
  display: flex;
  align-items: center;
  gap: 0.6rem;
  width: auto;
  padding: 0.45rem 0.7rem;
  border: 1px solid var(--border);
  border-radius: var(--radius);
  background: var(--card);
  cursor: pointer;
}
.option:has(:checked) { border-color: var(--chart-1); box-shadow: 0 0 0 1px var(--chart-1) }
.option > span { display: grid; flex: 1 }

.totals {
  display: grid;
  grid-template-columns: 1fr;
  gap: 0.15rem;
  margin: 0;
  padding: 0.7rem 0.4rem 0.1rem;
  font-variant-numeric: tabular-nums;
}
.totals > div { display: flex; justify-content: space-between }
dt, dd { margin: 0; color: inherit; font: inherit }
.total {
  margin-top: 0.25rem;
  padding-top: 0.35rem;
  border-top: 1px dashed var(--input);
  font-size: 1.05rem;
  font-weight: 700;
}

.no-options {
  display: grid;
  justify-items: center;
  gap: 0.25rem;
  padding: 1.1rem 1rem;
  border-radius: var(--radius);
  background: var(--destructive-soft);
  text-align: center;
}
.no-options :global(svg) { width: 1.75rem; height: 1.75rem; color: var(--destructive) }

.waived, .refusals { font-size: 0.8125rem }
.refusals { display: grid; gap: 0.4rem; margin: 0; padding: 0; list-style: none }
.refusals li { margin: 0; padding-left: 0.6rem; border-left: 3px solid var(--warning-mark) }
.refusals .expected { border-color: var(--border); color: var(--muted-foreground) }
.why { margin-right: 0.3em }
