.sons { width: fit-content; max-width: min(52rem, 100vw - 1rem) }
h2, h3 { margin: 0; font-size: 1.35rem; font-weight: 500 }

.sons h2 { outline: none }
.sons .muted { margin: 0.4rem 0 0 }

.choices { display: flex; flex-wrap: wrap; gap: 1.25rem; justify-content: center; margin-block: 1rem }
article { display: grid; flex: 0 1 15rem; grid-template-rows: auto auto 1fr auto; gap: 0.5rem; width: 15rem }
canvas { width: 100%; border-radius: 10px; background: #15272a }
footer { display: flex; flex-wrap: wrap; gap: 0.5rem; justify-content: end }
