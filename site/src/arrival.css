#verdict { font: italic 1.12rem / 1.4 var(--font-heading); color: #f6ecd4; }

dl { display: grid; grid-template-columns: 1fr 1fr; gap: 0.5rem; margin: 0; }
dl div { padding: 0.6rem 0.8rem; border-radius: var(--radius); background: var(--raised); }
dt { font-size: 0.78rem; color: var(--muted-foreground); }
dd { margin: 0; font-size: 1.5rem; font-weight: 700; }

button { flex: none; }
input { width: 100%; }

.tour { display: flex; align-items: center; justify-content: space-between; }
