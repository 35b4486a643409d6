.picker { display: grid; gap: 0.5rem; padding: 0.75rem; border-radius: 0.6rem; background: var(--muted); }
.picker p { margin: 0; overflow-wrap: anywhere; }
.picker button { justify-self: start; }
.otherwise { color: var(--muted-foreground); }
