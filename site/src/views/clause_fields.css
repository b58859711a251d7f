.blank { display: grid; grid-template-columns: minmax(0, 1fr); gap: 0.375rem }
.blank > span { font-weight: 500 }
.blank > button { justify-self: start }

.band-row {
  display: flex;
  align-items: center;
  gap: 0.5rem;
  color: var(--muted-foreground);
  white-space: nowrap;
}
.band-row .input { flex: 1; min-width: 0 }
