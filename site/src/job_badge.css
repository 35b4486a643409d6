.job {
  padding: 0.05rem 0.5rem;
  border-radius: 1rem;
  background: color-mix(in oklab, var(--family) 18%, transparent);
  color: color-mix(in oklab, var(--family) 45%, var(--foreground));
  font-size: 0.75rem;
  font-weight: 600;
  white-space: nowrap;
}
.job:not([data-family]) { background: none; outline: 1px dashed var(--input); outline-offset: -1px; }
label { margin: 0 0 0.4rem auto; color: var(--muted-foreground); font-size: 0.875rem; font-weight: 400; }
