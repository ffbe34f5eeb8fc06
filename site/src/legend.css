.legend {
  display: flex;
  flex-wrap: wrap;
  grid-column: 1;
  align-content: start;
  gap: 0.3rem 1.2rem;
  margin: 0;
  padding: 0;
  color: #5f5138;
  font-size: 0.8rem;
}

li { display: flex; align-items: center; gap: 0.4rem; margin: 0 }
i { width: 1.5rem; height: 0.8rem }

.altitude { border-radius: 2px; background: linear-gradient(90deg, #8eba78, #cbd98a, #efe0b0) }
.contour { border-top: 2px solid #7a4f22; border-radius: 50%; translate: 0 25% }
.steep { width: 0.9rem; background: #c2402a; clip-path: polygon(0 20%, 100% 50%, 0 80%) }
.mud { border-radius: 60% 40% 55% 45%; background: #7f6038 }
.molehill { width: 0.8rem; border-radius: 50%; background: radial-gradient(#8b6440, #4d331f) }
.mended { width: 2.4rem; height: 1rem; stroke: var(--dark-brown); stroke-linecap: round }

.forecast {
  background:
    radial-gradient(circle, var(--cream) 2px, var(--guide-blue) 2px 3px, #0000 3.5px) 0 / 0.5rem;
}
