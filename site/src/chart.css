.chart { padding: 0 0 0.6rem; container-type: inline-size; }
.heading {
  display: flex;
  flex-wrap: wrap;
  align-items: baseline;
  justify-content: space-between;
  gap: 0.25rem 1rem;
  padding: 1rem 1.25rem 0.5rem;
}
h2 small { color: var(--muted-foreground); font: inherit; }

.legend { display: flex; margin: 0; flex-wrap: wrap; gap: 0 1rem; color: var(--muted-foreground); font-size: 0.8rem; }
.legend span::before {
  content: "";
  display: inline-block;
  width: 1.1rem;
  height: 0.55rem;
  margin-right: 0.35rem;
  border-radius: 0.2rem;
}
.legend .possible::before { background: var(--foreground); opacity: 0.7; }
.legend .by-order::before { background: var(--ghost); }
.legend .in-bottle::before { width: 0.55rem; border: 1.5px solid var(--foreground); border-radius: 50%; }

.axis {
  position: sticky;
  top: 0;
  z-index: 3;
  padding-block: 0.4rem;
  border-bottom: 1px solid var(--border);
  background: var(--card);
  color: var(--muted-foreground);
  font-size: 0.72rem;
}
.about { grid-area: about; padding-right: 0.75rem; text-align: right; }
.figures { grid-area: figures; text-align: right; }
.claim { grid-area: claim; text-align: center; }
.ticks { grid-area: track; position: relative; height: 1.1rem; }
.ticks span { position: absolute; translate: -50%; }
.ticks span:first-child { translate: -80%; }

.part {
  display: flex;
  flex-wrap: wrap;
  align-items: baseline;
  gap: 0 0.75rem;
  padding: 0.9rem 1.25rem 0.35rem;
  border-bottom: 1px solid var(--border);
}
.part h3 { margin: 0; font-family: var(--font-heading); font-size: 1.05rem; }
.part p { margin: 0; color: var(--muted-foreground); font-size: 0.8rem; }

/* The marker goes between the rows by its `order`. The page mustn't scroll to follow a row that it displaces. */
.rows { display: flex; flex-direction: column; overflow-anchor: none; }
ol { display: contents; list-style: none; }

@container (width < 44rem) {
  .about, .figures { display: none; }
  .axis { row-gap: 0; }
  .part { padding-inline: 0.75rem; }
  .claim { padding-left: 0.6rem; font-size: 0.65rem; }
}
