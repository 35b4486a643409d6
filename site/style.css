@import "stet/look";

@palette { color: #1d6b5a; gray: warm }

:root {
  --font-heading: "Iowan Old Style", "Palatino Linotype", Georgia, "Liberation Serif", serif;
  --paper: light-dark(#f7f2e9, #161513);
  --ghost: light-dark(#ebe5da, #35322d);
  --marker: light-dark(#b8325a, #ff8fae);
  --family: light-dark(#8d877c, #948e83);
}

html, body { background: var(--paper); }

/* Whatever stands for an ingredient takes the color of its job's family. */
[data-family="base"] { --family: #4f9fd4; }
[data-family="featured"] { --family: #e09a13; }
[data-family="care"] { --family: #2fa284; }
[data-family="cleansing"] { --family: #5a72d8; }
[data-family="texture"] { --family: #b5805c; }
[data-family="keeping"] { --family: #9168c9; }
[data-family="finish"] { --family: #dd6fa8; }

.page { max-width: 82rem; margin-inline: auto; padding: 1.25rem clamp(0.6rem, 2.5vw, 2rem) 3rem; }

.masthead {
  display: flex;
  flex-wrap: wrap;
  align-items: end;
  justify-content: space-between;
  gap: 0.5rem 2rem;
  margin-bottom: 1rem;
}
.masthead h1 { display: flex; align-items: center; gap: 0.5rem; font-size: clamp(1.5rem, 4vw, 2.1rem); }
.masthead h1 svg { color: #d18d0c; }

.panel { padding: 1rem 1.25rem; border: 1px solid var(--border); border-radius: 0.9rem; background: var(--card); }
.panel h2 { margin: 0; font-family: var(--font-heading); font-size: 1.3rem; }

.decoder { display: grid; grid-template-columns: minmax(0, 1fr); gap: 1rem; align-items: start; }

@media (width >= 62rem) {
  .decoder:has(aside) { grid-template-columns: minmax(0, 1fr) clamp(20rem, 26vw, 21rem); grid-template-rows: auto 1fr; }
}

/* The chart's axis and its rows share these columns. */
.chart-columns {
  display: grid;
  grid-template-areas: "rank about track figures claim" "rank note track figures claim";
  grid-template-columns: 1.1rem minmax(0, 1.25fr) minmax(0, 1fr) 6.75rem 4.75rem;
  align-items: center;
  gap: 0 0.75rem;
  padding-inline: 1.25rem;
}

@container (width < 44rem) {
  .chart-columns {
    grid-template-areas: "rank about figures figures" "rank note note note" ". track track claim";
    grid-template-columns: 1.1rem minmax(0, 1fr) 1.5rem 4.25rem;
    gap: 0.15rem 0.5rem;
    padding-inline: 0.75rem;
  }
}
