.example { display: grid; gap: 0.5rem; margin-top: 0.2rem; padding-block: 0.7rem; border-block: 1px solid var(--border); }
h3 { margin: 0; font-size: 0.9rem; }
.picture { display: flex; align-items: center; gap: 1.75rem; }

.bottle { position: relative; flex: none; width: 5.75rem; height: 10.5rem; margin: 1.9rem 0 0.2rem 0.2rem; }

/* The pump's collar and its spout. */
.bottle::before, .bottle::after { content: ""; position: absolute; background: var(--foreground); }
.bottle::before { inset: -1rem 34% 100%; border-radius: 0.2rem 0.2rem 0 0; }
.bottle::after {
  inset: -1.85rem 14% calc(100% + 0.9rem) 40%;
  clip-path: polygon(0 0, 92% 0, 100% 55%, 88% 60%, 84% 42%, 32% 42%, 32% 100%, 11% 100%, 11% 42%, 0 42%);
}

.glass {
  position: relative;
  display: flex;
  flex-direction: column-reverse;
  height: 100%;
  overflow: hidden;
  border-radius: 1.5rem 1.5rem 0.7rem 0.7rem;
  box-shadow: 0 0 0 2px var(--card), 0 0 0 4px var(--foreground);
}
.glass::after { content: ""; position: absolute; inset: 14% auto 10% 11%; width: 7%; border-radius: 1rem; background: #fff6; }

.layer { flex: none; background: color-mix(in oklab, var(--family) 50%, var(--card)); box-shadow: inset 0 0.5px var(--card); }
.layer.chosen { background: var(--family); box-shadow: none; }

.pointer {
  position: absolute;
  left: calc(100% + 6px);
  border: 0.4rem solid transparent;
  border-right: 0.6rem solid var(--foreground);
  border-left: 0;
  translate: 0 50%;
}

.families { display: flex; flex: 1; flex-direction: column; gap: 0.2rem; margin: 0; padding: 0; font-size: 0.8rem; list-style: none; }
.families li { display: flex; align-items: center; gap: 0.35rem; margin: 0; }
.families li::before { content: ""; flex: none; width: 0.6rem; height: 0.6rem; border-radius: 50%; background: var(--family); }
.families b { margin-left: auto; font-variant-numeric: tabular-nums; font-weight: 600; white-space: nowrap; }

label { gap: 0; margin: 0; font-size: 0.9rem; font-weight: 400; }
input { width: 100%; }

@media (prefers-reduced-motion: no-preference) {
  .layer { transition: height 250ms ease-out; }
  .pointer { transition: bottom 250ms ease-out; }
}
