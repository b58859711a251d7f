.fields {
  display: grid;
  grid-auto-columns: minmax(0, 1fr);
  grid-auto-flow: column;
  align-items: start;
  gap: 0.75rem;
}

.pictures { display: flex; flex-wrap: wrap; gap: 0.5rem }
.pictures label {
  position: relative;
  display: flex;
  width: auto;
  min-height: 0;
  padding: 0;
  border-radius: 0.4em;
  font-size: 1.4rem;
}
.pictures input {
  position: absolute;
  inset: 0;
  width: 100%;
  height: 100%;
  margin: 0;
  border-radius: 0;
  opacity: 0;
  cursor: pointer;
}
.pictures label:has(:checked) { outline: 2px solid var(--foreground); outline-offset: 2px }
.pictures label:has(:focus-visible) { outline: 3px solid var(--ring) }
