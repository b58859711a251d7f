.rulebook {
  display: grid;
  grid-template-columns: minmax(0, 1fr);
  gap: 0.9rem;
  align-content: start;
  padding: 1rem 1rem 2rem 1.25rem;
  background: var(--card);
  outline: none;
}
.chapter { display: grid; grid-template-columns: minmax(0, 1fr); gap: 0.4rem }

header { display: flex; align-items: center; justify-content: space-between; gap: 0.75rem }
h2 { flex: none }
h3 { font-size: 1rem }
h3 small { margin-left: 0.25rem; font-size: 0.8125rem; font-weight: 400 }

.lead { margin-top: -0.75rem }
.legend { padding-left: 0.45rem; overflow: hidden; text-overflow: ellipsis; white-space: nowrap }
.legend, .clause.shaping { box-shadow: inset 3px 0 var(--chart-1) }

.clauses {
  display: grid;
  grid-template-columns: minmax(0, 1fr);
  gap: 0.35rem;
  margin: 0;
  padding: 0;
  list-style: none;
}
.clauses > :global(li) { gap: 0; margin: 0; padding: 0; border: 0; box-shadow: none }

.clause {
  display: grid;
  flex: 1;
  grid-template-columns: auto minmax(0, 1fr) auto;
  align-items: center;
  gap: 0.35rem 0.5rem;
  padding: 0.4rem 0.25rem 0.4rem 0.7rem;
  border: 1px solid var(--border);
  border-radius: var(--radius);
  font-size: 0.8125rem;
}
.clause.off { border-style: dashed }
.off .sentence, .off .bands { color: var(--muted-foreground); filter: grayscale(1) }
.buttons { position: relative; display: flex }

.sentence { line-height: 1.75 }
.term { display: inline-block; font-weight: 600; line-height: 1.45 }
.term :global(.swatch) { margin: -0.15em 0.25em 0 0.1em; font-size: 0.9em }
.carrier, .place { padding-inline: 0.35em; border-radius: 0.3em }
.carrier { background: light-dark(#e3edfb, #1f3350); color: light-dark(#1d4a87, #b3d0f7) }
.place { background: light-dark(#e6f1dd, #273a1e); color: light-dark(#35591b, #bfdfa5) }

.bands, .clause :global(.overruled) { grid-column: 1 / -1; margin-right: 0.3rem }
.bands { display: flex; flex-wrap: wrap; gap: 2px }
.bands > span {
  display: grid;
  flex: 1 0 auto;
  padding: 0.2rem 0.4rem;
  border-radius: 4px;
  background: var(--paper);
  font-weight: 600;
  line-height: 1.3;
}
.bands small { color: var(--muted-foreground); font-weight: 400 }
