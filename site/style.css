@import "stet/look";

@palette { color: #f2b552; gray: neutral }

:root {
  --font-heading: "Iowan Old Style", "Palatino Linotype", Palatino, Georgia, "Liberation Serif", serif;
  --radius: 10px;
  --background: #0a1516;
  --foreground: #e9efe4;
  --card: #102122;
  --popover: #102122;
  --muted: #1a3030;
  --accent: #1f3939;
  --muted-foreground: #9db5ad;
  --border: #233b3a;
  --amber: #f6c25f;
  --aqua: #74cdbb;
  --coral: #ff8f70;
}

main { max-width: 82rem; margin-inline: auto; padding: 0.75rem 1.25rem 3rem }

h1 { font-size: 1.75rem; font-weight: 500; letter-spacing: 0 }

.stage { display: grid; gap: 0.75rem; align-content: start; min-width: 0 }
