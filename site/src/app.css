/* The page is no wider than lets the whole map fit in the window's height. */
main {
  display: grid;
  grid-template-columns: minmax(0, 1fr) 17rem;
  grid-template-rows: auto auto auto 1fr;
  gap: 0.75rem 1rem;
  max-width: max(58rem, (100dvh - 9rem) * 1.6 + 20rem);
  margin: 0 auto;
  padding: 0.75rem 1rem;
}

header, .advice { grid-column: 1 / -1 }
header { display: flex; align-items: center; gap: 0.25rem }

h1 { margin: 0 auto 0 0; color: #8f2f1f; font-size: 1.9rem; letter-spacing: -0.01em }

.advice :is(h2, p) { display: inline }
.advice h2 { margin-right: 0.6rem; font-size: 1.2rem }

/* On a phone the buttons keep only their icons, and the controls go under the map. */
@media (max-width: 760px) {
  h1 { font-size: clamp(0.95rem, 5vw, 1.5rem) }
  header { gap: 0 }
  header button { padding-inline: 0.6rem; gap: 0 }
  header span { position: absolute; width: 1px; overflow: hidden; clip-path: inset(50%) }
  .advice h2 { font-size: 1rem }
}

@media (max-width: 900px) and (orientation: portrait), (max-width: 540px) {
  main { grid-template-columns: minmax(0, 1fr); gap: 0.4rem; padding: 0.25rem 0.6rem 1rem }
}

@media (max-height: 500px) {
  main { gap: 0.15rem 0.6rem; padding-top: 0 }
  h1, .advice h2 { font-size: 1rem }
}
