/* There's always room for three, so nothing on the page moves as tries are listed. */
.tries { display: grid; grid-template-rows: auto repeat(3, minmax(2.25rem, auto)); gap: 2px }

h3 { margin: 0; font-size: 0.95rem }
p { grid-row: span 3; margin: 0.2rem 0 0 }

.try {
  display: grid;
  grid-template-columns: auto 1fr;
  gap: 0 0.4rem;
  align-content: center;
  padding: 0 0.3rem;
  border-radius: 6px;
  opacity: 1;
  line-height: 1.15;
  text-align: left;
}

.try:enabled { box-shadow: inset 0 0 0 1px var(--rule) }
.try:enabled:hover { background: #f7e3a6 }
.try span { color: var(--muted-foreground); font-size: 0.8rem }

svg {
  grid-row: span 2;
  width: 3.4em;
  height: 1.5em;
  stroke: var(--guide-blue);
  stroke-linecap: round;
}

circle { fill: var(--cream); stroke-width: 0.14 }

text {
  fill: var(--guide-blue);
  stroke: none;
  font: bold 1.6px system-ui, sans-serif;
  text-anchor: middle;
}

/* Where Push stays beside the map, the tries follow it and the news. */
@media (max-width: 900px) and (orientation: portrait), (max-width: 540px), (max-height: 500px) {
  .tries { order: -1 }
}
