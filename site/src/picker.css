.picker { width: min(70rem, 100vw - 1.5rem); max-width: none }

header { display: flex; align-items: baseline; gap: 0.8rem }
header h2 { font-size: 1.6rem }
header p { margin: 0 auto 0 0 }

.places {
  display: grid;
  grid-template-columns: repeat(auto-fill, minmax(min(14rem, 42%), 1fr));
  gap: 0.5rem;
}

.place { display: grid; align-content: start; gap: 0.2rem; padding: 0.45rem; border-radius: 10px; text-align: left }
.place:hover, .place[aria-pressed="true"] { background: #f7e3a6 }
.place canvas { width: 100%; aspect-ratio: 8 / 5; border-radius: 6px; background: #b4c783 }
.place b { font: bold 1.1rem var(--font-heading) }

.best { display: flex; align-items: center; justify-content: space-between; color: var(--muted-foreground) }
