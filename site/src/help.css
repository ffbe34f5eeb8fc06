.help { width: min(54rem, 100vw - 1.5rem); max-width: none }

header { display: flex; align-items: baseline; justify-content: space-between }
h2 { font-size: 1.6rem }
