.primer { display: grid; grid-template-columns: repeat(auto-fit, minmax(16rem, 1fr)); gap: 1rem 2.5rem; padding: 2rem 1.25rem 0; }
h2 { margin: 0 0 0.25rem; font-family: var(--font-heading); font-size: 1.15rem; }
p { margin: 0; color: var(--muted-foreground); font-size: 0.9rem; line-height: 1.55; }
