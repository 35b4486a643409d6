.paste-box { display: grid; gap: 0.6rem; }
.heading { display: flex; align-items: center; justify-content: space-between; }
label { margin: 0; font: inherit; }
.alert { margin: 0; }
textarea { width: 100%; min-height: 5rem; max-height: 12rem; line-height: 1.5; }
.samples { display: flex; flex-wrap: wrap; align-items: center; gap: 0.4rem; font-size: 0.875rem; }
.samples button { border-radius: 1rem; }
.samples [aria-pressed="true"] { background: var(--primary); color: var(--primary-foreground); }
