.packed { display: grid; gap: 0.5rem; align-content: start }

ol, ul { margin: 0; padding: 0; list-style: none }
li { margin: 0 }

.parcels {
  display: grid;
  grid-template-columns: repeat(auto-fill, minmax(9.75rem, 1fr));
  gap: 0.6rem;
}
.parcels.few { grid-template-columns: repeat(auto-fill, minmax(14rem, 1fr)) }
@media (min-width: 1500px) {
  .parcels { grid-template-columns: repeat(auto-fill, minmax(13rem, 1fr)) }
}

.parcel {
  display: grid;
  grid-row: span 3;
  grid-template: subgrid / minmax(0, 1fr);
  gap: 0;
  border: 1px solid var(--border);
  border-radius: var(--radius);
  overflow: hidden;
  font-size: 0.8125rem;
}

.stage { position: relative; padding: 1.25rem 0.5rem 0.6rem; background: var(--paper) }
.parcel-number, .note {
  position: absolute;
  top: 0.4rem;
  font-size: 0.72rem;
  font-weight: 700;
  line-height: 1.3rem;
}
.parcel-number {
  left: 0.4rem;
  min-width: 1.3rem;
  padding-inline: 0.25rem;
  border-radius: 1rem;
  background: var(--foreground);
  color: var(--background);
  text-align: center;
}
.note {
  right: 0.4rem;
  padding-inline: 0.45rem;
  border-radius: 0.25rem;
  background: var(--card);
  color: var(--primary-text);
}

.about { padding: 0.5rem 0.6rem }
h4 { font-size: inherit }
.contents li {
  display: flex;
  align-items: center;
  gap: 0.4rem;
  padding-top: 0.2rem;
  cursor: default;
}
.contents li:is(:hover, :focus-visible) { color: var(--primary-text) }
.contents li:focus-visible { outline-offset: 0 }

.bill {
  display: grid;
  grid-template-columns: 1fr;
  align-content: start;
  gap: 0.2rem;
  margin: 0;
  padding: 0.5rem 0.6rem;
  border-top: 1px dashed var(--border);
  font-variant-numeric: tabular-nums;
}
.bill > div { display: flex; justify-content: space-between; gap: 0.4rem }
dt, dd { margin: 0; color: inherit; font: inherit }
.band dd { font-weight: 700 }

.measure {
  --bar: var(--input);
  padding-bottom: 5px;
  background: linear-gradient(to right, var(--bar) var(--share), var(--secondary) 0) bottom / 100% 4px no-repeat;
  color: var(--muted-foreground);
}
.measure.billed { --bar: var(--chart-1); color: var(--primary-text); font-weight: 600 }

.unshippable {
  display: flex;
  align-items: center;
  gap: 0.7rem;
  padding: 0.6rem 0.8rem;
  border: 1px dashed var(--destructive);
  border-radius: var(--radius);
}
.unshippable :global(svg) { flex: none; width: 1.6rem; height: 1.6rem; color: var(--destructive) }
.unshippable button { flex: none; margin-left: auto }
