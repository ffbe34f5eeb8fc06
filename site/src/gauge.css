.gauge { display: grid; grid-template-columns: 4rem 1fr; align-items: center; gap: 0.75rem }

svg { width: 100%; border-radius: 50%; background: #d5e9ee }
p { display: flex; justify-content: space-between; margin: 0; font-variant-numeric: tabular-nums }

.bar { margin: 0.25rem 0 0.1rem; overflow: hidden; border-radius: 1rem; background: #e8dcbb }
.bar div { height: 0.5rem; background: #6c9a45 }
.bar.near div { background: #c2402a }
