.description { display: grid; align-content: start; margin: 0; color: var(--muted-foreground); font-size: 0.82rem }
.description b { color: var(--foreground); font-weight: 500 }
