.ingredient { margin: 0; padding-block: 0.45rem; border-bottom: 1px solid var(--border); }
.rank { grid-area: rank; align-self: start; padding-top: 0.15rem; color: var(--muted-foreground); font-size: 0.8rem; }
.about { grid-area: about; overflow-wrap: anywhere; }
.name { display: inline; width: auto; min-height: 0; padding: 0; background: none; font: inherit; font-weight: 600; text-align: left; white-space: normal; }
.note { grid-area: note; margin: 0; color: var(--muted-foreground); font-size: 0.8rem; line-height: 1.35; overflow-wrap: anywhere; }
.clue { color: var(--marker); white-space: nowrap; }
.note button { font-size: inherit; }
.note b { font-weight: 600; }
.figures { grid-area: figures; font-size: 0.875rem; font-variant-numeric: tabular-nums; font-weight: 600; text-align: right; }
.claim { grid-area: claim; width: 100%; min-height: 2rem; height: 2rem; padding-inline: 0.3rem; text-align: center; scroll-margin-block: 3rem 8rem; }
.claim:placeholder-shown:not(:focus, :hover) { border-color: var(--border); }
.doubt { display: block; color: var(--foreground); font-weight: 600; }
.note .problem { display: block; color: var(--destructive); }
.ingredient { cursor: pointer; }
.ingredient:hover { background: var(--muted); }
.ingredient.chosen { background: color-mix(in oklab, var(--family) 11%, var(--card)); box-shadow: inset 4px 0 var(--family); }
.ingredient.suspect { background: var(--destructive-soft); }

.track { grid-area: track; position: relative; align-self: stretch; min-height: 1.5rem; }
.gridline { position: absolute; inset-block: -0.45rem; border-left: 1px solid var(--border); opacity: 0.7; }
.gridline.one { border-left: 1px dashed var(--marker); opacity: 0.6; }

/* A bar overhangs its ends a little, so that a single amount can still be seen. */
.by-order, .possible {
  position: absolute;
  top: calc(50% - 0.45rem);
  left: calc(var(--from) - 2px);
  width: calc(var(--to) - var(--from) + 4px);
  height: 0.9rem;
  border-radius: 3px;
}
.by-order { background: var(--ghost); }
.possible { background: var(--family); }
.dot {
  position: absolute;
  top: 50%;
  width: 0.55rem;
  height: 0.55rem;
  border: 1.5px solid var(--foreground);
  border-radius: 50%;
  background: var(--card);
  translate: -50% -50%;
}

@media (prefers-reduced-motion: no-preference) {
  .possible, .dot { transition: left 250ms ease-out, width 250ms ease-out; }
}

@container (width < 44rem) {
  .gridline { inset-block: 0; }
  .figures { align-self: start; }
}
