.evening { width: min(32rem, 100vw - 1.5rem); padding: 0; border: 0 }

.dusk {
  padding: 1.25rem 1rem 2.25rem;
  color: #fff8e6;
  font-size: 2.2rem;
  text-align: center;
  background:
    radial-gradient(60% 34% at 15% 112%, #3f5d33 98%, #0000),
    radial-gradient(70% 36% at 85% 116%, #567440 98%, #0000),
    radial-gradient(circle at 82% 80%, #ffe9a3 1.7rem, #0000 1.75rem),
    linear-gradient(#3e3560, #a84f55 55%, #f0a04f);
}

.dusk p { margin: 0; font-size: 0.8rem; letter-spacing: 0.14em; text-transform: uppercase }
.dusk h2 { margin: 0.2rem 0 0.4rem; color: inherit; font-size: 2rem }

.accounts { display: grid; grid-template-columns: minmax(0, 1fr); gap: 0.9rem; margin: 0; padding: 0 1.25rem 1.25rem }
.accounts p { margin: 0 }
.details { display: block }
.total { display: flex; justify-content: space-between; font: 1.4rem var(--font-heading) }
.verdict { font: italic 1.05rem var(--font-heading) }

footer { display: flex; flex-wrap: wrap; justify-content: end; gap: 0.5rem }

/* On a phone the buttons go two to a row. */
@media (max-width: 460px) {
  footer button { flex: 1 1 40% }
}
