.alert {
  display: flex;
  flex-wrap: wrap;
  align-items: center;
  gap: 0.5rem 1rem;
  margin: 0;
  padding: 0.6rem 1.25rem;
  border-radius: 0;
}
p { flex: 1 1 20rem }
