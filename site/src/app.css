/* The page is no wider than lets the whole map fit in the window's height. */
main {
  display: grid;
  grid-template-columns: minmax(0, 1fr) 17rem;
  gap: 0.75rem 1rem;
  max-width: max(58rem, (100dvh - 12rem) * 1.6 + 20rem);
  margin: 0 auto;
  padding: 0.75rem 1rem;
}

header, .advice { grid-column: 1 / -1 }
header { display: flex; align-items: center; gap: 0.25rem }

h1 { margin: 0 auto 0 0; color: #8f2f1f; font-size: 1.9rem; letter-spacing: -0.01em }

.advice :is(h2, p) { display: inline }
.advice h2 { margin-right: 0.6rem; font-size: 1.2rem }
