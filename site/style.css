@import "stet/look";

@palette { color: #f2b552; gray: neutral }

:root {
  --font-heading: "Iowan Old Style", "Palatino Linotype", Palatino, Georgia, "Liberation Serif", serif;
  --radius: 10px;
}

/* The page is always dark, like a room that only the tank lights. */
:root:has(.dark) {
  --background: #0a1516;
  --foreground: #e9efe4;
  --card: #102122;
  --secondary: #1a3030;
  --popover: #102122;
  --muted: #1a3030;
  --accent: #1f3939;
  --muted-foreground: #9db5ad;
  --border: #233b3a;
  --amber: #f6c25f;
  --aqua: #74cdbb;
  --coral: #ff8f70;
}

/* The width follows the window's height, so that the tank and its tools fit on one screen. */
main {
  display: grid;
  grid-template-columns: minmax(0, 1fr) 19rem;
  gap: 0.75rem 1.25rem;
  max-width: max(66rem, (100dvh - 16rem) * 1.7 + 22.75rem);
  margin-inline: auto;
  padding: 0.75rem 1.25rem 1rem;
}

main > header { grid-column: 1 / -1; display: flex; flex-wrap: wrap; gap: 0 1.25rem; align-items: baseline }
.hint { margin: 0; color: var(--muted-foreground); font-size: 0.85rem }

main :is(h2, h3) { font-family: var(--font-heading) }
h1 { font-size: 1.75rem; font-weight: 500; letter-spacing: 0 }

.stage { display: grid; gap: 0.75rem; align-content: start; min-width: 0 }

aside { display: grid; grid-template-columns: repeat(auto-fit, minmax(15rem, 1fr)); gap: 0.75rem; align-content: start }

aside section {
  display: grid;
  gap: 0.6rem;
  align-content: start;
  padding: 0.8rem 1rem 0.9rem;
  border: 1px solid var(--border);
  border-radius: 12px;
  background: var(--card);
}

aside h2 { display: flex; align-items: baseline; justify-content: space-between; margin: 0; font-size: 1.2rem; font-weight: 500 }
aside h2 small { color: var(--muted-foreground); font: 0.75rem var(--font-sans); letter-spacing: 0 }
.father h2 { color: var(--amber); font-size: 1.5rem }

/* The table of forebears reaches 10px into the padding. */
@media (max-width: 60rem) {
  main { grid-template-columns: minmax(0, 1fr); padding-inline: 0.75rem }
}
