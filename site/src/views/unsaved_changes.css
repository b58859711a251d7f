/* It stays in sight, since the change that isn't saved may be made far down the page. */
.unsaved {
  position: sticky;
  top: 0;
  z-index: 5;
  display: flex;
  flex-wrap: wrap;
  align-items: center;
  gap: 0.5rem 1rem;
  padding: 0.6rem 1.25rem;
  border-bottom: 1px solid var(--destructive);
  background: linear-gradient(var(--destructive-soft) 0 0) var(--card);
}
p { flex: 1 1 20rem }
