.spotlight { display: grid; gap: 0.6rem; }
p { margin: 0; }
.eyebrow { color: var(--muted-foreground); font-size: 0.75rem; font-weight: 600; letter-spacing: 0.06em; text-transform: uppercase; }
.title { display: flex; flex-wrap: wrap; align-items: center; gap: 0.1rem 0.6rem; margin-top: -0.4rem; }
.spotlight .title h2 { font-size: 1.6rem; overflow-wrap: anywhere; }

.most { color: var(--primary-text); font: 700 3.4rem/1 var(--font-heading); font-variant-numeric: lining-nums; overflow-wrap: anywhere; }
.most small { color: inherit; font-size: 1.3rem; font-weight: 400; }
.least { color: var(--primary-text); font: 1.15rem var(--font-heading); }
.reason, .by-order { font-size: 0.9rem; overflow-wrap: anywhere; }

.pack { display: flex; align-items: center; gap: 0.35rem; font-size: 0.9rem; }
.pack > :first-child { flex: none; }
.pack input { flex: none; width: 3.6rem; min-height: 1.9rem; height: 1.9rem; padding-inline: 0.3rem; text-align: center; }

.heavier h3 { margin: 0 0 0.35rem; font-size: 0.9rem; }
.heavier ul {
  display: flex;
  flex-wrap: wrap;
  gap: 0.25rem;
  max-height: 6rem;
  margin: 0;
  padding: 0;
  overflow-y: auto;
  list-style: none;

  /* A phone has no scroll bar, so a shadow shows that there's more. The list's own end covers it. */
  background:
    linear-gradient(var(--card), var(--card)) bottom / 100% 1rem no-repeat local,
    linear-gradient(transparent, #8886) bottom / 100% 0.9rem no-repeat;
}

/* A name may have commas or wrap, so each has its own outline. */
.heavier li {
  margin: 0;
  padding: 0.1rem 0.5rem;
  border: 1px solid color-mix(in oklab, var(--muted-foreground) 55%, transparent);
  border-radius: 0.4rem;
  font-size: 0.85rem;
  line-height: 1.1rem;
  overflow-wrap: anywhere;
}

footer { display: grid; justify-items: start; gap: 0.15rem; color: var(--muted-foreground); font-size: 0.8rem; }

.peek {
  position: sticky;
  bottom: 0.5rem;
  z-index: 4;
  display: flex;
  width: calc(100% - 1rem);
  margin: 0.5rem;
  background: var(--primary);
  color: var(--primary-foreground);
  box-shadow: 0 0.25rem 1rem #0003;
}
.peek-name { flex: 1; min-width: 0; overflow: hidden; text-align: left; text-overflow: ellipsis; white-space: nowrap; }

@media (width >= 62rem) {
  .spotlight { position: sticky; top: 1rem; grid-area: 1 / 2 / span 2; max-height: calc(100dvh - 2rem); overflow-y: auto; }
  .peek { display: none; }
}
