header { justify-content: space-between }
label { width: 13rem }

.trial {
  width: 8.5rem;
  padding: 0.4rem 0.6rem;
  border-radius: 6px;
  background: var(--success-soft);
  color: var(--success);
  font-weight: 600;
  text-align: start;
}
.trial.gap { background: var(--destructive-soft); color: var(--destructive) }
.trial:hover { box-shadow: inset 0 0 0 1px currentColor }
