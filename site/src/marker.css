/* Its height is fixed, so that the rows hold still when its words change during a drag. */
.marker {
  position: relative;
  z-index: 2;
  display: flex;
  align-items: center;
  height: 2.75rem;
  padding-right: 0.75rem;
  border-block: 1px dashed var(--marker);
  background: color-mix(in oklab, var(--marker) 7%, var(--card));
  color: var(--marker);
}
.marker.placed { border-block-style: solid; background: color-mix(in oklab, var(--marker) 12%, var(--card)); }
.marker.held { box-shadow: 0 0.3rem 1rem #0004; }

[role="slider"] {
  display: flex;
  flex: 1;
  align-items: center;
  align-self: stretch;
  gap: 0.75rem;
  min-width: 0;
  padding-left: 1rem;
  scroll-margin-block: 3rem 8rem;
  outline: none;
  cursor: grab;
  touch-action: none;
  user-select: none;
}
.held [role="slider"] { cursor: grabbing; }
[role="slider"]:focus-visible .grip { outline: 2px solid var(--ring); outline-offset: 2px; }

.grip {
  display: flex;
  flex: none;
  align-items: center;
  gap: 0.35rem;
  padding: 0.25rem 0.75rem 0.25rem 0.55rem;
  border-radius: 1rem;
  background: var(--marker);
  color: var(--card);
  font-size: 0.875rem;
  font-weight: 700;
}
.hint { display: flex; flex-wrap: wrap; gap: 0 1.25rem; font-size: 0.85rem; line-height: 1.2; }
button { color: inherit; }

@container (width < 44rem) {
  .marker { padding-right: 0.15rem; }
  [role="slider"] { gap: 0.5rem; padding-left: 0.5rem; }
  .hint { font-size: 0.72rem; }
}
