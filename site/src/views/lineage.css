.description { display: grid; align-content: start; margin: 0; color: var(--muted-foreground); font-size: 0.82rem }
.description b { color: var(--foreground); font-weight: 500 }

.sons { width: fit-content; max-width: min(52rem, 100vw - 1rem) }
h2, h3 { margin: 0; font-size: 1.35rem; font-weight: 500 }

.sons h2 { outline: none }
.sons .muted { margin: 0.4rem 0 0 }

.choices { display: flex; flex-wrap: wrap; gap: 1.25rem; justify-content: center; margin-block: 1rem }
article { display: grid; flex: 0 1 15rem; grid-template-rows: auto auto 1fr auto; gap: 0.5rem; width: 15rem }
canvas { width: 100%; border-radius: 10px; background: #15272a }
footer { display: flex; flex-wrap: wrap; gap: 0.5rem; justify-content: end }

.forebears { grid-column: 1 / -1; min-width: 0; margin-top: 1rem }
.forebears header { display: flex; align-items: center; justify-content: space-between; margin-bottom: 0.5rem }
