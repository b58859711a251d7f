@import "stet/look";

@palette { color: #b4531a; gray: warm; buttons: ink }

:root {
  --radius: 8px;
  --font-size: 14px;
  --bar-height: 3.25rem;
  --paper: light-dark(#f7f1e6, #0f0d0b);
  --font-display: "Iowan Old Style", Charter, Georgia, "Liberation Serif", serif;
}

html, body { background: var(--paper); overflow-wrap: anywhere }

h1, h2, h3, h4, p { margin: 0 }
h1, h2 { font-family: var(--font-display); font-size: 1.35rem; letter-spacing: 0 }

.top-bar {
  display: flex;
  flex-wrap: wrap;
  align-items: center;
  gap: 0 2rem;
  min-height: var(--bar-height);
  padding-inline: 1.25rem;
  border-bottom: 1px solid var(--border);
  background: var(--card);
}
.top-bar h1 { display: flex; align-items: center; gap: 0.5rem }
.top-bar h1 svg { color: var(--primary-text) }
.top-bar [role="tablist"] { align-self: stretch; margin: 0; border: 0; box-shadow: none }
[role="tabpanel"] { margin: 0; padding: 0 }
.toolbar { display: flex; align-items: center; gap: 0.15rem; margin-left: auto }

/* On a wide screen the clauses scroll by themselves, so that their effect stays in sight. */
@media screen and (min-width: 960px) {
  .workbench {
    display: grid;
    grid-template-columns: clamp(23rem, 30vw, 30rem) minmax(0, 1fr);
    height: calc(100dvh - var(--bar-height));
  }
  .workbench > * { position: relative; overflow-y: auto }
  .workbench > .rulebook { order: -1; border-right: 1px solid var(--border) }
}

.results {
  display: grid;
  grid-template-columns: minmax(0, 1fr);
  gap: 0.9rem;
  align-content: start;
  padding: 1rem 1.25rem;
}

.sheet {
  display: grid;
  grid-template-columns: minmax(0, 1fr);
  gap: 1rem;
  max-width: 62rem;
  margin-inline: auto;
  padding: 1.25rem;
}

.panel {
  padding: 0.9rem 1rem 1rem;
  border: 1px solid var(--border);
  border-radius: 12px;
  background: var(--card);
}

.eyebrow {
  color: var(--muted-foreground);
  font-size: 0.72rem;
  font-weight: 700;
  letter-spacing: 0.06em;
  text-transform: uppercase;
}

.form-dialog { width: 34rem }
.form-dialog > h2 { margin-bottom: 1rem }

@media (max-width: 760px) {
  .top-bar { gap: 0; padding: 0.6rem 0.75rem 0 }
  .top-bar h1 { flex-basis: 100% }
  .toolbar { gap: 0 }
  .toolbar > button { width: 1.7rem; padding-inline: 0 }
  .results, .sheet { padding: 0.75rem }
  .panel { padding: 0.75rem }
}
