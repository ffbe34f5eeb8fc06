@import "stet/look";

@palette { color: #b03f2b; gray: warm }

:root {
  --font-heading: Georgia, "Iowan Old Style", "Liberation Serif", serif;
  --cream: #fffaec;
  --guide-blue: #24527a;
  --dark-brown: #4d331c;
  --rule: #dccca3;
}

:root, body, main { background: #f5ecd3 }
h2, h3 { font-family: var(--font-heading) }

/* The table in the evening report takes its background from these. */
dialog {
  --background: var(--cream);
  --card: var(--cream);
  --popover: var(--cream);
  background: var(--cream);
}
