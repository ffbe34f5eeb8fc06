aside {
  display: flex;
  flex-direction: column;
  grid-row: span 2;
  gap: 0.35rem;
  padding: 0.75rem 1rem;
  border: 1px solid var(--rule);
  border-radius: 10px;
  background: var(--cream);
}

.bales { display: grid; gap: 2px }

.bale {
  display: flex;
  align-items: center;
  gap: 0.5rem;
  padding: 0.3rem 0.5rem;
  border-radius: 6px;
  opacity: 1;
  white-space: nowrap;
}

.bale::before {
  content: "";
  flex: none;
  width: 1.1rem;
  height: 1.1rem;
  border: 1px solid #5d3d0c;
  border-radius: 50%;
  background: repeating-radial-gradient(#0000 0 2px, #0003 2px 3px) var(--straw, #f3c445);
}

.bale span { margin-left: auto; color: var(--muted-foreground) }
.bale[aria-pressed="true"] { background: #f7e3a6; box-shadow: inset 0 0 0 1px #c9a13d }
.fate-delivered { --straw: #7db558 }
.fate-stranded { --straw: #c4b48f }
.fate-tipped { --straw: #e58a6e }
.fate-sunk { --straw: #74b7cf }

.setting { display: flex; justify-content: space-between; font-variant-numeric: tabular-nums }

.go { display: grid; grid-template-columns: 1fr auto auto; gap: 0.35rem }
.go button { min-height: 2.9rem; padding-inline: 0.5rem; white-space: nowrap }
.go .primary { font: bold 1.25rem var(--font-heading) }
.go .report { grid-column: span 2; font-size: 1rem }
.go .mend { grid-column: 1 / -1; min-height: 2rem; padding-block: 0 }

.news { min-height: 2lh; margin: 0; font: italic 1rem / 1.3 var(--font-heading) }

.tally {
  display: flex;
  justify-content: space-between;
  margin: auto 0 0;
  padding-top: 0.6rem;
  border-top: 1px solid var(--rule);
  text-align: center;
}

.tally div { display: block }
.tally dt { color: var(--muted-foreground); font-size: 0.75rem }
.tally dd { margin: 0; font: bold 1.25rem var(--font-heading) }

/* Where the panel doesn't fit in the window, Push stays beside the map. */
@media (max-width: 900px) and (orientation: portrait), (max-width: 540px), (max-height: 500px) {
  aside { gap: 0.5rem; padding: 0.6rem }
  .go { order: -2 }
  .news { order: -1 }
}

/* Under the map there's room for just one row of buttons, so Mend fences joins it if it fits. */
@media (375px <= width <= 900px) and (orientation: portrait), (375px <= width <= 540px) {
  .go { grid-template-columns: 1fr auto auto auto }
  .go .mend { grid-column: auto }
}
