.glossary { --background: var(--card); display: grid; grid-template-columns: minmax(0, 1fr); gap: 0.75rem; }
header { display: flex; flex-wrap: wrap; align-items: center; gap: 0.5rem; }
hgroup { flex: 1 1 18rem; }
b { font-weight: 600; }
.actions { display: flex; justify-content: end; gap: 0.25rem; }
.actions button { flex: none; margin: 0; }
