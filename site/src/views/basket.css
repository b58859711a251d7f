header, .controls { display: flex; flex-wrap: wrap; align-items: center; gap: 0.4rem }
.controls { flex: 1 1 auto }
.actions { display: flex; gap: 0.4rem; margin-left: auto }
label {
  display: flex;
  align-items: center;
  gap: 0.5rem;
  margin-right: 0.5rem;
  color: var(--muted-foreground);
  white-space: nowrap;
}
select { width: auto; max-width: 11rem }

#order-name {
  flex: 100 1 14rem;
  margin-left: -0.5rem;
  padding-inline: 0.5rem;
  background: none;
  font: 700 1.35rem var(--font-display);
}
#order-name:not(:hover, :focus) { border-color: transparent; box-shadow: none }

.basket { display: flex; flex-wrap: wrap; align-items: center; gap: 0.35rem; outline: none }

.stepper {
  display: flex;
  align-items: center;
  padding-left: 0.35rem;
  border-radius: var(--radius);
  background: var(--paper);
  font-size: 0.8125rem;
}
.name { margin-left: 0.4rem }
.quantity {
  flex: none;
  width: calc(2ch + 0.9rem);
  height: 1.6rem;
  min-height: 0;
  padding: 0;
  font-weight: 700;
  text-align: center;
  font-variant-numeric: tabular-nums;
}
